// Reads a mesh from a Wavefront OBJ file.
import vectors { vec3 }
import ./cutting
import ./geometry { parse_coordinate }
import ./lines
import ./mesh { Mesh }

pub table Problem | message: Str {
  bad_vertex      | "a vertex needs three numbers, each between -1e8 and 1e8"
  bad_face        | "a face needs three or more vertex numbers"
  missing_vertex  | "the face names a vertex that no earlier line has"
  tangled_face    | "the face crosses itself or is too twisted, so export the mesh as triangles"
  too_large       | "a mesh can't have more than 4,294,967,295 vertices or triangles"
  unsupported     | "expected an OBJ file whose surfaces are all polygons"
  no_faces        | "the file ends without any faces"
}

pub data Error { line: Int, problem: Problem }

// These have no effect on a shadow. Anything else is refused, since skipping a curved surface, or
// all of a file in another format, would report sun where there's none.
const ignored: List<Text> = [
  "vt", "vn", "vp", "o", "g", "s", "mg", "l", "p", "mtllib", "usemtl", "maplib", "usemap",
]

pub fn parse(file: [u8]) -> Mesh {
  var mesh = Mesh {}, corners = List<u32>(), continued = List<u8>(), line_number = 0
  lines.each_in(file, (number, line) => {
    line_number = number
    if line.strip_suffix("\\") is some(start) {
      continued.extend(start)
      continued.push(' ')
      return
    }

    continued.extend(line)
    add_statement(edit mesh, edit corners, continued) catch problem {
      fail Error { line: line_number, problem }
    }

    continued.clear()
  })

  if not continued.is_empty() { fail Error { line: line_number, problem: :unsupported } }
  if mesh.triangles.is_empty() { fail Error { line: line_number, problem: :no_faces } }
  mesh
}

// `corners` is scratch space.
fn add_statement(edit mesh: Mesh, edit corners: List<u32>, statement: [u8]) {
  var words = statement.words()
  keyword = words.next() else return
  if keyword == "v" {
    // A weight or a color may follow the coordinates.
    var point = [0.0; 3]
    for edit coordinate in point {
      word = words.next() else fail Problem.bad_vertex
      coordinate = parse_coordinate(word) else fail Problem.bad_vertex
    }

    mesh.vertices.push(vec3(point[0], point[1], point[2]))
  } else if keyword == "f" {
    corners.clear()
    while words.next() is some(word) { corners.push(parse_corner(word, mesh.vertices.size)) }
    if corners.size < 3 { fail Problem.bad_face }
    cutting.add_face(edit mesh, corners) catch _ { fail Problem.tangled_face }
    if u32.of(mesh.triangles.size) is none { fail Problem.too_large }
  } else if not ignored.any(word => word.bytes == keyword) {
    fail Problem.unsupported
  }
}

// Reads V, V/T, V//N or V/T/N. V counts from 1, or back from the latest vertex if it's negative.
fn parse_corner(word: [u8], vertex_count: Size) -> u32 {
  claim if succeeds { result < vertex_count }

  number = word[..word.find_or_end('/')].to_int() else fail Problem.bad_face
  index = if number < 0 { vertex_count + number } else { number - 1 }
  if not (0 <= index < vertex_count) { fail Problem.missing_vertex }
  u32.of(index) else fail Problem.too_large
}
