// The warning of a balcony that's marked inside its slab.
import random
import vectors { vec3 }
import server/scenarios { CommandResult }
import ../blocks { Face, sides_of }
import ../exports { block_text, cut_up, obj_text, point_text, turned }
import ../geometry { up }
import ../main { Job, warning, with_tool }
import ../tracer { Panel, Site }
import ./jobs { facing_house, far_fence, house, house_from, mumbai }

// A house has a slab whose top is at z = 3, and the work puts a tower in front of it.
const home = house_from(10.0) + block_text(vec3(-4.0, 7.0, 2.85), vec3(4.0, 10.0, 3.0))

const low_floor = Job {
  before: home,
  after: home + block_text(vec3(0.0, -30.0, 0.0), vec3(20.0, -20.0, 60.0)),
  floors: "true -1,7.5,3 1,7.5,3 1,9.5,3\nA-102 -1,7.5,2.9 1,7.5,2.9 1,9.5,2.9\n",
  options: "--eye 0,0,6 --look-at 0,10,3 --width 640 --height 400 --spacing 0.5",
}

test "a balcony that's marked 10 cm too low is warned of, and keeps its row" with scenarios {
  with_tool(() => {
    expected = """
      balcony  sun     samples  always-lit  always-shaded  newly-shaded  newly-lit  texel-cm
      true     180,40       16           8              0             8          0       0.2
      A-102    180,40       16           0             16             0          0       0.2

      """
    expect low_floor.run("--sun 180,40")
      == CommandResult { stdout: expected, stderr: warning("A-102", "3.000") }
  })
}

test "a low balcony is warned of once, however many suns, moments or days there are"
    with scenarios {
  days = "{mumbai} --date 2027-12-21 --date 2027-06-21"
  request = each("--sun 180,40 --sun 0,90", "{days} --at 12:00 --at 15:00", "{days} --step 60")
  with_tool(() => {
    result = low_floor.run("{request} --width 8 --height 5")
    expect result.exit_code == 0 and result.stderr == warning("A-102", "3.000")
  })
}

test "a face that only BEFORE has is warned of at 30 cm, and not at 31" with scenarios {
  job = Job {
    before: far_fence
      + "v -5 -1 3.3\nv -1 -1 3.3\nv -1 3 3.3\nv -5 3 3.3\nf -4 -3 -2 -1\n"
      + "v 1 -1 3.31\nv 5 -1 3.31\nv 5 3 3.31\nv 1 3 3.31\nf -4 -3 -2 -1\n",
    after: far_fence,
    floors: "at-30 -4,0,3 -2,0,3 -2,2,3\nat-31 2,0,3 4,0,3 4,2,3\n",
  }

  with_tool(() => {
    expected = """
      balcony  sun   samples  always-lit  always-shaded  newly-shaded  newly-lit  texel-cm
      at-30    0,90       16           0              0             0         16       0.2
      at-31    0,90       16           0              0             0         16       0.2

      """
    expect job.run("--eye 0,-5,6 --look-at 0,1,3 --sun 0,90")
      == CommandResult { stdout: expected, stderr: warning("at-30", "3.300") }
  })
}

// Each floor has a few slabs over or under it, in either scene or both. They're at any slope, whole
// centimeters from its middle, and have a corner, an edge or a diagonal over that as often as not.
test "just the floors with a face from 1 to 30 cm over their middle are warned of" (
  seed: u32,
  site: Site,
) with scenarios {
  var rng = random.new(seed), floors = "", expected = ""
  var scenes: List<List<Face>> = [cut_up(edit rng, sides_of([house]), 1); 2]
  for i in 1..=4 {
    middle = vec3(F64(20 * i), 0.0, F64(rng.below(9000)) / 100.0)
    (along, across) = (vec3(2.0, 1.0, 0.1 * F64(rng.below(3))), vec3(-1.0, 3.0, 0.0))
    floor = Panel { corner: site.center + middle - (along + across) * 0.5, along, across }
    floors.add("F{i} {floor.corners()[..3].map(point_text).join(" ")}\n")

    var highest: Int? = none
    for _ in 0..rng.below(4) {
      gap = [-5, 0, 1, 30, 31, rng.below(40)][rng.below(6)]
      shift = [0.0, 0.5, 0.5, 0.3, -0.1][rng.below(5)]
      (run, width) = (vec3(1.0, 0.0, F64(rng.below(3))), turned(vec3(0.0, 1.0, 0.0), rng.float()))
      corner = middle + up * (F64(gap) / 100.0) - (run + width) * shift
      slab = cut_up(edit rng, [Panel { corner, along: run, across: width }])
      for scene in [[0, 0], [0, 1], [1, 1]][rng.below(3)] { scenes[scene].extend(slab) }
      if shift >= 0.0 and 1 <= gap <= 30 { highest = max(highest else 0, gap) }
    }

    if highest is some(gap) {
      expected.add(warning("F{i}", (site.center.z + middle.z + F64(gap) / 100.0).to_fixed(3)))
    }
  }

  files = scenes.map(scene => obj_text(scene, point => site.center + point))
  with_tool(() => {
    job = Job { before: files[0], after: files[1], floors }
    result = job.run("{facing_house} --sun 0,90 --width 1 --height 1")
    expect result.exit_code == 0 and result.stderr == expected
  })
}
