// Writes one scene in the different ways that modelers' files have it.
import random { Rng }
import vectors { vec2, vec3 }
import ./blocks { Block, Face, faces_of }
import ./geometry { Vector }
import ./tracer { Panel }

// A cell is one face, or two on either diagonal. One pair of halves winds both ways.
const ways_to_cut: List<List<List<Int>>> = [
  [[0, 1, 2, 3]],
  [[0, 1, 2], [0, 2, 3]],
  [[0, 1, 3], [3, 2, 1]],
]

// Each panel becomes a grid of up to `most_cuts` cells each way, and a cell is one or two faces.
pub fn cut_up(edit rng: Rng, panels: [Panel], most_cuts: Int = 3) -> List<Face> {
  var faces = List<Face>()
  for panel in panels {
    (columns, rows) = (1 + rng.below(most_cuts), 1 + rng.below(most_cuts))
    for cell in 0..columns * rows {
      corners = [(0, 0), (1, 0), (1, 1), (0, 1)].map(((u, v)) => {
        panel.at(F64(cell % columns + u) / F64(columns), F64(cell / columns + v) / F64(rows))
      })

      for face in ways_to_cut[rng.below(ways_to_cut.size)] { faces.push(face.map(i => corners[i])) }
    }
  }

  faces
}

// Around the z axis, by an angle in radians.
pub fn turned(point: Vector, angle: F64) -> Vector {
  level = point.xy().rotate(vec2(angle.cos(), angle.sin()))
  vec3(level.x, level.y, point.z)
}

pub fn to_centimeters(point: Vector) -> Vector { point.map(x => (x * 100.0).round() / 100.0) }

pub fn point_text(point: Vector) -> Text { "{point.x},{point.y},{point.z}" }

// The OBJ file that has each corner where `place` puts it.
pub fn obj_text(faces: [Face], place: fn(Vector) -> Vector) -> Text {
  var text = ""
  for face in faces {
    for point in face.map(corner => place(corner)) { text.add("v {point.x} {point.y} {point.z}\n") }
    numbers = List.filled_by(face.size, i => "{i - face.size}")
    text.add("f {numbers.join(" ")}\n")
  }

  text
}

pub fn blocks_text(blocks: [Block]) -> Text { obj_text(faces_of(blocks), point => point) }

// The OBJ file of one upright block.
pub fn block_text(low: Vector, high: Vector) -> Text { blocks_text([Block { low, high }]) }
