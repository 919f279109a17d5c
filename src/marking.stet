// Finds the pixels that --mark-new turns green. For that it draws two views of its own: one of the
// whole scene, and one of just its new faces.
import parallel
import ./addition
import ./camera { Camera }
import ./mesh { Mesh }
import ./street
import ./view { View }

// Two faces in one plane get depths that differ by less than this share, from rounding alone.
const depth_rounding = 1e-7

// Says which pixels show the new building. Each scene has to have just its own faces, and none that
// rounding.stet has copied, since a copy of an old wall can lie just in front of a new one.
pub fn new_pixels(camera: Camera, before: Mesh, after: Mesh, ground: F64?) -> List<Bool> {
  pixels_showing(camera, after, addition.new_faces(before, after), ground)
}

// Says which pixels show `part`, which has some of the scene's faces. The street isn't one of them.
// Depths are compared, and not faces, since two faces in one place take its pixels by chance.
pub fn pixels_showing(camera: Camera, scene: Mesh, part: Mesh, ground: F64? = none) -> List<Bool> {
  // The part gets no ground, since that would pass for one of its faces.
  (whole, alone) = (View(camera, scene, ground), View.without_ground(camera, part))
  is_street = street.find(scene, whole.level)

  // From under the ground, nothing is seen as a street.
  is_from_above = camera.frame.origin.z > whole.level
  parallel.filled_by(whole.pixel_count(), i => {
    alone.nearness_at(i) > whole.nearness_at(i) * (1.0 - depth_rounding)
      and not (is_from_above and shows_street(whole, is_street, i))
  })
}

// The bare ground is street too.
inline fn shows_street(view: View, is_street: [Bool], pixel: Int) -> Bool {
  triangle = view.triangle_at(pixel) else return view.nearness_at(pixel) > 0.0
  is_street[triangle]
}
