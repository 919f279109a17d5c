// Gives a face that isn't flat the same shape in both scenes. That shape comes from where it's cut,
// which the least rounding can change.
import parallel
import ./boxes { Extent, Tree }
import ./cutting { Walk }
import ./difference { Difference }
import ./geometry { Vector, file_tolerance }
import ./mesh { Mesh, Polygon, Triangle }

// Returns the scenes before and after. AFTER's faces follow BEFORE's first, so all that's left for
// BEFORE's to follow is a pair of triangles. Each keeps its own vertices, so that no crack opens.
pub fn cut_alike(take before: Mesh, take after: Mesh) -> (Mesh, Mesh) {
  // Two identical files are left just as they are.
  claim if identical(old before, old after) {
    identical(result.0, old before) and identical(result.1, old after)
  }

  if not (has_warped_face(before) or has_warped_face(after)) { return (before, after) }
  matches = Difference.between(before, after)
  (earlier, later) = (difference.differing(matches.before), difference.differing(matches.after))
  recut = follow(after, later, before, earlier)
  (follow(before, earlier, recut, later), recut)
}

fn has_warped_face(scene: Mesh) -> Bool { scene.polygons.any(face => face.is_warped()) }

// Cuts the scene's faces as the model has them. Each comes with the triangles that may differ.
fn follow(take scene: Mesh, differing: [Int], model: Mesh, model_differing: [Int]) -> Mesh {
  claim if differing.is_empty() { identical(result, old scene) }

  faces = warped_among(scene, differing)
  if faces.is_empty() { return scene }
  guide = Guide(model, model_differing)
  cuts = parallel.map(faces, face => {
    if face.corners.size == 4 { guide.cut_of_quad(scene, face) } else { guide.cut_of(scene, face) }
  })

  for i, cut in cuts {
    for k, triangle in cut else [] { scene.triangles[faces[i].start + k] = triangle }
  }

  scene
}

// The warped faces that have any of these triangles.
fn warped_among(scene: Mesh, triangles: [Int]) -> List<Polygon> {
  claim if triangles.is_empty() { result.is_empty() }

  var is_listed = List.filled(scene.triangles.size, false)
  for i in triangles { is_listed[i] = true }
  scene.polygons.filter(face => face.is_warped() and is_listed[face.start..face.end].has(true))
}

// A scene's triangles and its larger warped faces, to be looked up by their corners.
type Guide {
  model: read Mesh,
  triangles: [Int],
  triangle_tree: Tree,
  faces: List<Polygon>,
  face_tree: Tree,
}

fn Guide.new(model: Mesh, triangles: [Int]) -> Guide {
  faces = warped_among(model, triangles).filter(face => face.corners.size > 4)
  Guide {
    model,
    triangles,
    triangle_tree: Tree.of(triangles.size, i => place_of(model, model.triangles[triangles[i]])),
    face_tree: Tree.of(faces.size, i => place_of(model, faces[i].corners)),
    faces,
  }
}

// Two faces on the same corners have places that meet.
fn place_of(scene: Mesh, corners: [u32]) -> Extent {
  var low: Vector = scene.vertices[corners[0]]
  for corner in corners { low = low.min(scene.vertices[corner]) }
  boxes.around([low], file_tolerance)
}

// The quad's other diagonal, if that's the only one that the model has.
fn Guide.cut_of_quad(self, scene: Mesh, face: Polygon) -> List<Triangle>? {
  cut = scene.triangles[face.start..face.end]
  if cut.all(triangle => @has(scene, triangle)) { return none }
  [a, b, c, d] = face.corners else panic("it's a quad")
  if @has(scene, [a, b, c]) and @has(scene, [a, c, d]) { return [[a, b, c], [a, c, d]] }
  if @has(scene, [a, b, d]) and @has(scene, [b, c, d]) { return [[a, b, d], [b, c, d]] }
  none
}

fn Guide.has(self, scene: Mesh, triangle: Triangle) -> Bool {
  found = @triangle_tree.find(place_of(scene, triangle), i => {
    @walk_along(@model.triangles[@triangles[i]], scene, triangle) is not none
  })

  found is not none
}

// The cut of the model's face that's on the same corners, with the scene's vertices.
fn Guide.cut_of(self, scene: Mesh, face: Polygon) -> List<Triangle>? {
  twin = @faces[
    try @face_tree.find(place_of(scene, face.corners), i => {
      @walk_along(@faces[i].corners, scene, face.corners) is not none
    })
  ]

  walk = try @walk_along(twin.corners, scene, face.corners)
  var own = Map<u32, u32>()
  for i, vertex in twin.corners { own[vertex] = walk.vertex(face.corners, i) }
  @model.triangles[twin.start..twin.end].map(([a, b, c]) => [own[a], own[b], own[c]])
}

// A way around the scene's corners that keeps within the tolerance of the model's.
fn Guide.walk_along(self, path: [u32], scene: Mesh, corners: [u32]) -> Walk? {
  if path.size != corners.size { return none }
  for start in 0..corners.size {
    for walk in [Walk { start, step: 1 }, Walk { start, step: -1 }] {
      if every i, vertex in path {
        (scene.vertices[walk.vertex(corners, i)] - @model.vertices[vertex]).length()
          <= file_tolerance
      } {
        return walk
      }
    }
  }

  none
}
