// Writes one scene in the different ways that modelers' files have it.
import random { Rng }
import vectors { vec2, vec3 }
import ./blocks { Block }
import ./geometry { Vector }
import ./tracer { Panel }

// Its corners, in order around it.
pub type Face = List<Vector>

pub fn sides_of(blocks: [Block]) -> List<Panel> {
  blocks.flat_map(each_block => {
    size = each_block.high - each_block.low
    edges = [vec3(size.x, 0.0, 0.0), vec3(0.0, size.y, 0.0), vec3(0.0, 0.0, size.z)]
    List.filled_by(6, side => {
      corner = each_block.low + edges[side % 3] * F64(side / 3)
      Panel { corner, along: edges[(side + 1) % 3], across: edges[(side + 2) % 3] }
    })
  })
}

// Each panel becomes a grid of up to `most_cuts` cells each way, and a cell is one or two faces.
pub fn cut_up(edit rng: Rng, panels: [Panel], most_cuts: Int = 3) -> List<Face> {
  var faces = List<Face>()
  for panel in panels {
    cuts = 1 + rng.below(most_cuts)
    for cell in 0..cuts * cuts {
      corners = [(0, 0), (1, 0), (1, 1), (0, 1)].map(((u, v)) => {
        panel.at(F64(cell % cuts + u) / F64(cuts), F64(cell / cuts + v) / F64(cuts))
      })

      ways: List<List<List<Int>>> = [[[0, 1, 2, 3]], [[0, 1, 3], [1, 2, 3]]]
      for face in ways[rng.below(2)] { faces.push(face.map(i => corners[i])) }
    }
  }

  faces
}

// Around the z axis, by an angle in radians.
pub fn turned(point: Vector, angle: F64) -> Vector {
  level = point.xy().rotate(vec2(angle.cos(), angle.sin()))
  vec3(level.x, level.y, point.z)
}

pub fn to_centimeters(point: Vector) -> Vector { point.map(x => (x * 100.0).round() / 100.0) }

pub fn point_text(point: Vector) -> Text { "{point.x},{point.y},{point.z}" }

// The OBJ file that has each corner where `place` puts it.
pub fn obj_text(faces: [Face], place: fn(Vector) -> Vector) -> Text {
  var text = ""
  for face in faces {
    for point in face.map(corner => place(corner)) { text.add("v {point.x} {point.y} {point.z}\n") }
    numbers = List.filled_by(face.size, i => "{i - face.size}")
    text.add("f {numbers.join(" ")}\n")
  }

  text
}
