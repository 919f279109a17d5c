import vectors { vec3 }
import ./balcony
import ./blocks { Block, block, mesh_of }
import ./camera { Camera }
import ./geometry { Vector }
import ./picture

const noon = Sun { azimuth: 180.0, altitude: 45.0 }

// A balcony that's 4 m square, just north of the viewer.
fn study_of(before: [Block], after: [Block], target: Vector) -> Study {
  camera = Camera.aimed(vec3(0.0, 0.0, 8.0), target, 90.0, 4, 4) else panic("they're apart")
  marked = balcony.parse("a -2,1,0 2,1,0 2,5,0") catch _ { panic("it's valid") }
  Study {
    before: mesh_of(before),
    after: mesh_of(after),
    view: View(camera, mesh_of(after)),
    samples: balcony.sample(marked, 1.0) catch _ { panic("it's small") },
    map_size: 256,
  }
}

// From above, the pixels are on the ground at -6, -2, 2 and 6 m each way. Both buildings are out of
// the picture, to the south. Each shades one half of it, and the old one only as far as y = 0.
fn redevelopment(target: Vector) -> Study {
  study_of([block(-20.0, -40.0, 20.0, 20.0)], [block(0.0, -40.0, 20.0, 90.0)], target)
}

test "buildings outside the view shade it, and the change is colored" {
  study = redevelopment(vec3(0.0, 0.0, 0.0))
  colors = picture.paint(study.view, noon, study.under(noon).pixels)
  names = colors.map(([red, green, blue]) => {
    if red > 180 and green < 80 { "red" } else if red > 200 and blue < 80 { "gold" } else { "pale" }
  })

  expect names.chunks(4).map(row => row.join(" "))
    == ["pale pale red red", "pale pale red red", "gold gold red red", "gold gold red red"]
}

test "a balcony's counts are the same wherever the viewer looks" {
  target = each(vec3(0.0, 3.0, 0.0), vec3(0.0, -9.0, 8.0), vec3(0.0, 0.0, 99.0))
  expect redevelopment(target).under(noon).findings
    == [Finding { tally: Tally { always_lit: 8, newly_shaded: 8 }, texel_width: 0.0625 }]
}

test "a wall that faces away from the sun isn't blamed on the tower" {
  study = study_of([], [block(-50.0, -105.0, 100.0, 90.0)], vec3(0.0, -9.0, 8.0))
  expect study.under(noon).pixels.all(pixel => pixel == :always_shaded)
}
