// Scenes of upright blocks for the tests, and a plain ray tracer that says what's right in them.
import random { Rng }
import vectors { vec3 }
import ./cutting { add_face }
import ./geometry { Vector }
import ./mesh { Mesh }
import ./tracer { Panel }

pub data Block { low: Vector, high: Vector }

pub fn block(x: F64, y: F64, width: F64, height: F64) -> Block {
  Block { low: vec3(x, y, 0.0), high: vec3(x + width, y + width, height) }
}

pub fn random_blocks(edit rng: Rng, count: Size) -> List<Block> {
  List.filled_by(count, _ => {
    low = vec3(rng.float() * 120.0 - 70.0, rng.float() * 120.0 - 70.0, 0.0)
    Block { low, high: low + vec3(rng.float(), rng.float(), rng.float() * 2.0) * 20.0 + 3.0 }
  })
}

fn Block.corners(self) -> List<Vector> {
  ends = [@low, @high]
  List.filled_by(8, i => vec3(ends[i % 2].x, ends[i / 2 % 2].y, ends[i / 4].z))
}

// The corners of the bottom, the top, and the south, north, west and east walls.
const sides = [[0, 1, 3, 2], [4, 5, 7, 6], [0, 1, 5, 4], [2, 3, 7, 6], [0, 2, 6, 4], [1, 3, 7, 5]]

// Its corners, in order around it.
pub type Face = List<Vector>

pub fn faces_of(blocks: [Block]) -> List<Face> {
  blocks.flat_map(each_block => sides.map(side => side.map(i => each_block.corners()[i])))
}

pub fn sides_of(blocks: [Block]) -> List<Panel> {
  faces_of(blocks).map(face => {
    Panel { corner: face[0], along: face[1] - face[0], across: face[3] - face[0] }
  })
}

pub fn mesh_of(blocks: [Block]) -> Mesh {
  var mesh = Mesh {}
  for each_block in blocks {
    first = mesh.vertices.size
    mesh.vertices.extend(each_block.corners())
    for side in sides {
      add_face(edit mesh, side.map(i => u32(first + i))) catch _ {
        panic("a rectangle isn't tangled")
      }
    }
  }

  mesh
}

// How far a ray goes before it's in a block, with every block grown by the margin.
pub fn trace_ray(blocks: [Block], from: Vector, direction: Vector, margin: F64 = 0.0) -> F64? {
  blocks
    .filter_map(each_block => {
      var enters = 0.0, leaves = F64.infinity()
      for axis in 0..3 {
        low = (each_block.low - from).component(axis) - margin
        high = (each_block.high - from).component(axis) + margin
        if low > high { return none }
        speed = direction.component(axis)
        enters = max(enters, min(low / speed, high / speed))
        leaves = min(leaves, max(low / speed, high / speed))
      }

      if enters < leaves { enters } else { none }
    })
    .min_by(distance => distance)
}
