// Runs the real main on a simulated machine. The tests in command/ use this, with a file for each
// subject:
// - suns: the counts and the pictures under --sun
// - inputs: how the files and the options are read, and which are refused
// - ground: the street's height, with --ground and without it
// - moments: --date with --at
// - days: a whole day's minutes and picture
// - rounding: files that round or cut the same building differently
// - warped_faces: faces that aren't flat
// - low_floors: the warning of a floor that's marked too low
// - marking: what --mark-new changes, and what it leaves alone
// - green_limits: where the green ends, at an old wall or at the street
import server/scenarios { CommandResult, read_file_bytes, run_command, write_file }
import ./colors { ColorName, name_of }
import ./png_reader { read_pixels }

// Runs a test's steps on a machine that has the command, and an empty disk.
pub fn with_tool(steps: fn()) { scenarios.run(main, autostart: false, steps) }

// What the command is given: the text of its files, and the options that a test starts from.
pub data Job {
  before: Text,
  after: Text,
  floors: Text? = none,
  options: Text = "--width 640 --height 400 --spacing 0.5",
}

// An option in `arguments` overrides the job's own.
pub fn Job.run(self, arguments: Str = "") -> CommandResult {
  write_file("before", @before)
  write_file("after", @after)
  var command = "before after -o out"
  if @floors is some(floors) {
    write_file("floors", floors)
    command.add(" --balconies floors")
  }

  run_command("{command} {@options} {arguments}")
}

pub fn refusal(message: Str) -> CommandResult {
  CommandResult { exit_code: 2, stderr: "shadow: {message}\n" }
}

pub fn warning(name: Str, z: Str) -> Text {
  "shadow: {name}: the floor may be marked too low, since a face is just above it at z = {z}\n"
}

pub fn saved_pictures() -> List<Text> {
  var names = List<Text>()
  scenarios.main_host().edit_disk(disk => {
    names = disk.files.keys().filter(name => name.ends_with(".png")).sorted()
  })

  names
}

pub fn pixels_of(name: Str) -> List<Rgb> {
  read_pixels(read_file_bytes("out/{name}.png") else panic("expected a picture"))
}

pub fn colors_of(name: Str) -> List<ColorName> { pixels_of(name).map(name_of) }

pub fn rows_of(result: CommandResult, balcony: Str) -> List<List<Text>> {
  rows = result.stdout.lines().map(row => row.words().map(word => "{word}"))
  rows.filter(row => row[0] == balcony)
}
