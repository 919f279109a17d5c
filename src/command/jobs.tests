// The scenes and the options that several of the command's test files use.
import time
import vectors { vec3 }
import ../blocks { Block }
import ../calendar { Date }
import ../exports { block_text }
import ../main { Job }

// A wall that runs east and west, 4 m high. The work moves it from y = -2 to y = -3, and from the
// west of x = 1 to the east of x = -1.
pub const moved_wall = Job {
  before: "v -9 -2 0\nv 1 -2 0\nv 1 -2 4\nv -9 -2 4\nf 1 2 3 4\n",
  after: "v -1 -3 0\nv 9 -3 0\nv 9 -3 4\nv -1 -3 4\nf 1 2 3 4\n",
  options: "--eye 0,5,1.5 --look-at 0,0,0 --width 8 --height 6 --map-size 256",
}

pub const wall_and_floors = Job {
  ..moved_wall,
  floors: "front -2,0,0 4,0,0 4,3,0\nback 0,40,0 1,40,0 1,41,0\n",
}

pub const shed = block_text(vec3(30.0, 0.0, 0.0), vec3(34.0, 4.0, 3.0))

// The work replaces a long block with two towers, to the south of five balconies.
pub const two_towers = Job {
  before: block_text(vec3(-40.0, -5.0, 0.0), vec3(40.0, 5.0, 17.0)),
  after: block_text(vec3(-20.0, -5.0, 0.0), vec3(-10.0, 5.0, 60.0))
    + block_text(vec3(8.0, -5.0, 0.0), vec3(18.0, 5.0, 60.0)),
  floors: five_floors,
  options: "--eye 0,22,6 --look-at 0,0,6 --width 8 --height 5 --spacing 1",
}

pub const five_floors = """
  low -0.5,14.5,3.5 1.5,14.5,3.5 1.5,16.5,3.5
  roof -1,20,61 1,20,61 1,22,61
  mid -0.5,19.5,3 1.5,19.5,3 1.5,21.5,3
  ramp 3,20,62 5,20,61 5,22,61
  high -1,20,18 1,20,18 1,22,18
  """

pub const mumbai = "--site 19.08,72.88 --utc-offset +05:30"

pub const midwinter: Date = time.Date { year: 2027, month: 12, day: 21 }

pub fn house_from(y: F64) -> Text { block_text(vec3(-10.0, y, 0.0), vec3(10.0, 20.0, 15.0)) }

pub const facing_house = "--eye 0,0,1.6 --look-at 0,10,6"

pub const house = Block { low: vec3(-3.0, 3.0, 0.0), high: vec3(3.0, 8.0, 3.0) }

// One small face that's out of the way, since a mesh can't be empty.
pub const far_fence = "v 20 0 0\nv 21 0 0\nv 21 0 1\nv 20 0 1\nf -4 -3 -2 -1\n"
