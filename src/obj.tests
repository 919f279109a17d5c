import random

const three_vertices = "v 0 0 0\nv 1 0 0\nv 0 1 2.5\n"

test "reads what modeling programs write" {
  text = "\u{feff}# A wall\r\nmtllib a.mtl\r\no wall\r\n\r\nv 0 0 0 1 1 1\r\nv\t1 0 0\r\n"
    + "v 0 1 2.5 # top\r\nvt 0 0\r\nvn 0 0 1\r\ns off\r\nf 1/1/1 2//1 \\\r\n 3/1\r\nf -1 -2 -3"
  expect parse(text) == Mesh {
    vertices: [vec3(0.0, 0.0, 0.0), vec3(1.0, 0.0, 0.0), vec3(0.0, 1.0, 2.5)],
    triangles: [[0, 1, 2], [2, 1, 0]],
  }
}

expect parse(three_vertices + "v -1 1 2.5\nf 1 2 3 4").triangles.size == 2

test "a mistake is reported with its line" {
  (line, problem) = each(
    ("v 1 2", Problem.bad_vertex),
    ("v 1 2 nan", Problem.bad_vertex),
    ("v 1 2 1e9", Problem.bad_vertex),
    ("f 1 2", Problem.bad_face),
    ("f 1 2 x", Problem.bad_face),
    ("f 1 2 4", Problem.missing_vertex),
    ("f 0 1 2", Problem.missing_vertex),
    ("f 1 2 -4", Problem.missing_vertex),
    ("f 1 2 3 \\", Problem.unsupported),
    ("surf 0 1 0 1 1 2 3", Problem.unsupported),
    ("solid tower", Problem.unsupported),
    ("g nothing", Problem.no_faces),
  )

  error = Error { line: 4, problem }
  _ = parse("{three_vertices}{line}\n") catch e {
    expect e == error
    return
  }

  panic("it was accepted")
}

expect parse("v 0 0 0\nv 4 4 0\nv 4 0 0\nv 0 4 0\nf 1 2 3 4") fails Error {
  line: 5,
  problem: :tangled_face,
}

expect parse("") fails Error { line: 1, problem: :no_faces }

test "every line is read and counted, however each one ends" (seed: u32) {
  var rng = random.new(seed), text = ""
  statements = [
    "# A wall", "v 0 0 0", "o wall", "v 1 0 0 # east", " ", "v 0 1 2", "f 1 2 \\", "3", "s off",
  ]
  for line in statements { text.add(line + ["\n", "\r\n", "\r"][rng.below(3)]) }
  expect parse(text) == parse(statements.join("\n"))
  expect parse(text + "v") fails Error { line: 10, problem: :bad_vertex }
}

type Rise = Int where -20 <= it <= 20

// Each cell is a square from above, so none crosses itself, however steep it is.
test "a cell of terrain is read, or else its refusal gives a true cause and a cure that works" (
  heights: [Rise; 4],
) {
  [a, b, c, d] = heights
  corners = "v 0 0 {a}\nv 5 0 {b}\nv 5 5 {c}\nv 0 5 {d}\n"
  expect parse(corners + "f 1 2 3\nf 1 3 4").triangles.size == 2
  cell = parse(corners + "f 1 2 3 4") catch e {
    is_flat = a + c == b + d
    expect e.line == 5 and not is_flat
    expect e.problem.message.contains("twisted") and e.problem.message.contains("triangles")
    return
  }

  expect cell.triangles.size == 2
}
