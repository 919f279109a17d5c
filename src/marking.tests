import random
import vectors { vec3 }
import ./camera { camera_at }
import ./geometry { up }
import ./tracer { Panel, Site, first_hit, jitter, mesh_of_panels, random_panels }

// The ground cuts through the panels, and hides some of each kind.
test "a part is shown at just the pixels where a ray meets it first" (seed: u32, site: Site) {
  var rng = random.new(seed)
  part = random_panels(edit rng, site.center, 9.0, 3)
  scene = random_panels(edit rng, site.center, 9.0, 3) + part
  eye = site.center + jitter(edit rng) * 9.0 + up * 9.1
  camera = camera_at(eye, site.center, 90.0, 19, 19)
  shown = pixels_showing(camera, mesh_of_panels(scene), mesh_of_panels(part), site.center.z)
  maybe_street = part.filter(panel => {
    [panel.along, panel.across].all(edge => edge.z.abs() <= edge.xy().length() / 15.0 + 0.02)
      and panel.corners().any(corner => corner.z <= site.center.z + 0.02)
  })

  for i, is_shown in shown {
    ray = camera.ray(i % 19, i / 19)
    if first_hit(maybe_street, eye, ray, 0.01) is not none and not is_shown { continue }
    expect is_shown
      == (first_hit(part, eye, ray, 0.01) is some(hit)
        and hit.point.z > site.center.z
        and first_hit(scene, eye, ray, 0.01) == hit)
  }
}

test "a part is shown whole where it's in the same place as another face" (seed: u32, site: Site) {
  var rng = random.new(seed)
  along = vec3(1.0 + rng.float(), rng.float(), 0.0) * 9.0
  low = Panel { corner: site.center, along, across: up * 6.0 }
  tall = Panel { ..low, across: up * 20.0 }
  eye = low.at(0.5, 0.5) + low.normal() * 9.0 + jitter(edit rng)
  camera = camera_at(eye, low.at(0.5, 0.5), 90.0, 19, 19)
  scene = mesh_of_panels(each([low, tall], [tall, low]))
  for i, is_shown in pixels_showing(camera, scene, mesh_of_panels([tall])) {
    expect is_shown == (first_hit([tall], eye, camera.ray(i % 19, i / 19), 0.01) is not none)
  }
}

test "a level face is the street if it's at the ground's height, and seen from above" {
  cases: List<(F64, F64?, Bool)> = [
    (9.0, 0.0, false),
    (9.0, none, false),
    (9.0, -0.1, true),
    (-9.0, none, true),
  ]

  slab = mesh_of_panels([
    Panel {
      corner: vec3(-4.0, -4.0, 0.0),
      along: vec3(9.0, 0.0, 0.0),
      across: vec3(0.0, 9.0, 0.0),
    },
  ])

  for (eye_height, ground, is_shown) in cases {
    camera = camera_at(up * eye_height, up, 90.0, 1, 1)
    expect pixels_showing(camera, slab, slab, ground) == [is_shown]
  }
}
