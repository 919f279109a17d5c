// Finds the surface that's seen at each pixel. A view doesn't depend on the sun, so one serves
// for all of them.
import parallel
import ./bins
import ./camera { Camera }
import ./geometry { Vector, up }
import ./mesh { Mesh, corners_of }
import ./raster { Window }
import ./shadow { Surface }
import ./shape { Shape, normal_of }

const strip_rows = 16

// How far the bare ground is drawn, in meters from the viewer.
const ground_reach = 20_000.0

// `nearness` is 1 / depth, so it's 0 for the sky. `face` is a position in the view's normals.
type Pixel { nearness: F64, face: u32 }

pub type View {
  pub readonly camera: Camera,
  pixels: List<Pixel>,
  // One for each triangle and then one for the ground, all turned toward the eye.
  normals: List<Vector>,
  pub readonly level: F64,  // the ground's height
}

// Meshes often have no street, so level ground is drawn at the height `ground`, or else at their
// lowest face.
pub fn View.new(camera: Camera, mesh: Mesh, ground: F64? = none) -> View {
  eye = camera.frame.origin
  points = parallel.map(mesh.vertices, vertex => camera.frame.local_point(vertex))
  normals = parallel.filled_by(mesh.triangles.size + 1, face => {
    shape = corners_of(mesh.triangles.get(face) else return up, mesh.vertices)
    normal = normal_of(shape)
    if normal.dot(eye - shape[0]) < 0.0 { -normal } else { normal }
  })

  faces = bins.fill<u32>(
    camera.height.ceil_div(strip_rows),
    mesh.triangles.size,
    (face, edit strips) => {
      if normals[face].length_squared() == 0.0 { return }
      camera.each_piece(corners_of(mesh.triangles[face], points), ([a, b, c]) => {
        box = camera.window().within(a.min(b).min(c), a.max(b).max(c))
        if box.is_empty() { return }
        for strip in box.top / strip_rows..box.bottom.ceil_div(strip_rows) {
          strips[strip].push(u32(face))
        }
      })
    },
  )

  level = ground else lowest_level(mesh, normals)
  is_sunken = parallel.map(mesh.triangles, triangle => {
    corners_of(triangle, mesh.vertices).any(corner => corner.z < level)
  })

  var pixels = List.filled(camera.width * camera.height, Pixel { nearness: 0.0, face: 0 })
  pixels.parallel_chunks(camera.width * strip_rows, (first, edit strip) => {
    top = first / camera.width
    window = Window { ..camera.window(), top, bottom: top + strip.size / camera.width }
    faces.each_in(top / strip_rows, face => {
      corners = corners_of(mesh.triangles[face], points)
      camera.each_piece(corners, piece => draw(piece, face, window, edit strip))
    })

    if eye.z > level {
      draw_ground(camera, eye.z - level, is_sunken, window, edit strip)
    }
  })

  View { camera, pixels, normals, level }
}

// The ground is only drawn below the eye, so one that's infinitely high is never drawn.
pub fn View.without_ground(camera: Camera, mesh: Mesh) -> View {
  View(camera, mesh, ground: F64.infinity())
}

// The least z of the faces that have an area, or infinity if none has.
fn lowest_level(mesh: Mesh, normals: [Vector]) -> F64 {
  var lowest = F64.infinity()
  for face, triangle in mesh.triangles {
    if normals[face].length_squared() == 0.0 { continue }
    for corner in corners_of(triangle, mesh.vertices) { lowest = min(lowest, corner.z) }
  }

  lowest
}

fn draw(corners: Shape, face: u32, window: Window, edit strip: [Pixel]) {
  raster.each_span(corners, window, span => {
    start = span.row * window.width() + span.column
    for i, edit pixel in strip[start..start + span.size] {
      nearness = span.z + F64(i) * span.step
      if nearness > pixel.nearness { pixel = Pixel { nearness, face } }
    }
  })
}

// `is_sunken` says whether each triangle has a corner below the ground. Only those can be hidden,
// so a face that lies on the ground is seen whole, however the two depths round.
fn draw_ground(
  camera: Camera,
  eye_height: F64,
  is_sunken: [Bool],
  window: Window,
  edit strip: [Pixel],
) {
  face = u32(is_sunken.size)
  for i, edit pixel in strip {
    if pixel.nearness > 0.0 and not is_sunken[pixel.face] { continue }
    ray = camera.ray(i % camera.width, window.top + i / camera.width)
    nearness = -ray.z / eye_height
    if nearness > pixel.nearness and nearness * ground_reach > ray.length() {
      pixel = Pixel { nearness, face }
    }
  }
}

pub fn View.pixel_count(self) -> Size { @pixels.size }

// Pixels are numbered along each row, from the top left. Returns none for the sky.
pub inline fn View.surface(self, index: Int) -> Surface? {
  pixel = @pixels[index]
  if pixel.nearness == 0.0 { return none }
  ray = @camera.ray(index % @camera.width, index / @camera.width)
  Surface {
    point: @camera.frame.origin + ray * (1.0 / pixel.nearness),
    normal: @normals[pixel.face],
  }
}

// 1 / depth, which is 0 for the sky.
pub inline fn View.nearness_at(self, index: Int) -> F64 { @pixels[index].nearness }

// The position in the mesh of the triangle that's seen, or none for the sky or the bare ground.
pub inline fn View.triangle_at(self, index: Int) -> Int? {
  pixel = @pixels[index]
  is_ground = pixel.face == @normals.size - 1
  if pixel.nearness == 0.0 or is_ground { none } else { pixel.face }
}
