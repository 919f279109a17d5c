// The command: it reads the options and files, and writes the results.
import cli
import io
import parallel
import system
import ./almanac { Almanac, Location }
import ./balcony { Balcony, Samples, Spacing }
import ./calendar { ClockTime, Date, Step, UtcOffset }
import ./camera { Camera, FieldOfView, Side }
import ./cascade { MapSize }
import ./day { DayFinding }
import ./daylight { LitShare }
import ./geometry { Vector, max_coordinate }
import ./headroom
import ./key
import ./marking
import ./mesh { Mesh }
import ./obj
import ./picture
import ./png { Rgb }
import ./report
import ./study { Finding, Study }
import ./sun { Sun }
import ./warping

const default_step = 10
const default_lit_share = 25

// Shows the shade that a proposed tower adds or removes. Lengths are in meters, and x is east, y is
// north and z is up.
data Options {
  before: cli.File,          // the buildings as they are, as an OBJ file
  after: cli.File,           // all of the buildings as they would be
  eye: Place,                // where the viewer is
  look_at: Place,            // what's in the middle of the picture
  suns: List<Sun>,           // in degrees from north and from the horizon
  dates: Dates,              // in place of --sun, from 1950 to 2100
  site: Location?,           // for --date, in degrees north and east
  utc_offset: UtcOffset?,    // for --date, the local clock's, as in +05:30
  step: Step?,               // in minutes, for a whole day (10 by default)
  lit_share: LitShare?,      // a balcony has sun if this much is lit (25 by default)
  times: Times,              // for --date, a moment in place of the whole day
  out: cli.File,             // the folder for the pictures, one for each sun or day
  mark_new: Bool,            // draw the faces that only AFTER has in green
  ground: Height?,           // the street's height (the lowest face's by default)
  balconies: cli.File?,      // a name and three X,Y,Z corners on each line
  spacing: Spacing = 0.1,    // between a balcony's samples
  width: Side = 1600,        // in pixels
  height: Side = 1000,       // in pixels
  fov: FieldOfView = 75.0,   // the picture's width in degrees
  map_size: MapSize = 8192,  // texels along each shadow map's side
}

Options is cli.Cli {
  before as "BEFORE"
  after as "AFTER"
  eye as "--eye X,Y,Z"
  look_at as "--look-at X,Y,Z"
  suns as "--sun AZIMUTH,ALTITUDE"
  dates as "--date YYYY-MM-DD"
  site as "--site LAT,LON"
  utc_offset as "--utc-offset OFFSET"
  lit_share as "--lit-share PERCENT"
  times as "--at HH:MM"
  out as "-o --out FOLDER"
  ground as "--ground Z"
}

type Dates = List<Date> where Set.of(it).size == it.size, "has the same date twice"

type Times = List<ClockTime> where Set.of(it).size == it.size, "has the same time twice"

type Height = F64 where it.abs() <= max_coordinate, "must be between -1e8 and 1e8"

type Place { point: Vector }

Place is Shown {
  fn text(self) -> Text { "{@point.x},{@point.y},{@point.z}" }
}

Place is FromText {
  misfit = "must be X,Y,Z, each between -1e8 and 1e8"

  fn read(text: Str) -> Place? { Place { point: try geometry.parse_point(text) } }
}

// Why a run stopped, with the message for the user.
type Failure = bad_input(Text) | output_lost(Text)

// A sun, with what the table calls it and the name of its picture.
data NamedSun { sun: Sun, label: Text, file_name: Text }

data Days { almanac: Almanac, dates: List<Date>, step: Step, lit_share: LitShare }

// What the options ask about.
type Request = suns(List<NamedSun>) | days(Days)

fn Options.request(self) -> Request {
  if @suns.is_empty() == @dates.is_empty() {
    fail Failure.bad_input("give either --sun or --date, and not both")
  }

  if @dates.is_empty() {
    if @date_option() is some(name) { fail Failure.bad_input("{name} needs --date") }
    return :suns(@suns.map(sun => {
      NamedSun { sun, label: "{sun}", file_name: "sun-{sun.azimuth}-{sun.altitude}.png" }
    }))
  }

  location = @site else fail Failure.bad_input("--date needs --site")
  utc_offset = @utc_offset else fail Failure.bad_input("--date needs --utc-offset")
  almanac = Almanac { location, utc_offset }
  if @times.is_empty() {
    (step, lit_share) = (@step else default_step, @lit_share else default_lit_share)
    return :days(Days { almanac, dates: @dates, step, lit_share })
  }

  if @day_option() is some(name) { fail Failure.bad_input("{name} can't be given with --at") }
  :suns(@dates.flat_map(date => @times.map(at => sun_of_moment(almanac, date, at))))
}

// The first option that was given of those that only go with --date.
fn Options.date_option(self) -> Str? {
  if @site is not none { return "--site" }
  if @utc_offset is not none { return "--utc-offset" }
  if not @times.is_empty() { return "--at" }
  @day_option()
}

// The same, of those that only go with a whole day.
fn Options.day_option(self) -> Str? {
  if @step is not none { return "--step" }
  if @lit_share is not none { return "--lit-share" }
  none
}

fn Options.camera(self) -> Camera {
  Camera.aimed(@eye.point, @look_at.point, @fov, @width, @height)
    else fail Failure.bad_input("--look-at has to be apart from --eye")
}

fn sun_of_moment(almanac: Almanac, date: Date, at: ClockTime) -> NamedSun {
  sun = almanac.sun_at(date, 60 * at.minutes)
    else fail Failure.bad_input("--at: the sun isn't above the horizon at {at} on {date}")
  digits = "{at}".replace(":", "")
  NamedSun { sun, label: "{date}T{at}", file_name: "sun-{date}-{digits}.png" }
}

// Returns the scenes before and after, in which a face that isn't flat has one shape.
fn read_scenes(before: cli.File, after: cli.File) -> (Mesh, Mesh) {
  (before_bytes, after_bytes) = (io.read(before.path()), io.read(after.path())) catch e {
    fail Failure.bad_input(e.unquoted())
  }

  (before_name, after_name) = ("{before}", "{after}")
  (before_mesh, after_mesh) = parallel.both_complete(
    () => parse_mesh(before_name, before_bytes),
    () => parse_mesh(after_name, after_bytes),
  )

  warping.cut_alike(before_mesh, after_mesh)
}

fn parse_mesh(file: Str, bytes: [u8]) -> Mesh {
  obj.parse(bytes) catch e {
    fail Failure.bad_input("{file}:{e.line}: {e.problem.message}")
  }
}

fn read_balconies(file: cli.File) -> List<Balcony> {
  text = io.read_text(file.path()) catch e { fail Failure.bad_input(e.unquoted()) }
  balcony.parse(text) catch e {
    fail Failure.bad_input("{file}:{e.line}: {e.problem.message}")
  }
}

fn sample_balconies(balconies: [Balcony], spacing: Spacing) -> Samples {
  balcony.sample(balconies, spacing) catch _ {
    limit = balcony.max_samples.with_commas()
    fail Failure.bad_input("the balconies have over {limit} samples, so raise --spacing")
  }
}

// This can only write to standard error, so a warning changes no count, picture or exit code.
fn warn_of_low_floors(balconies: [Balcony], before: Mesh, after: Mesh) uses Log {
  for i, height in headroom.faces_above(balconies, before, after) {
    z = height else continue
    name = system.unquoted_line(balconies[i].name)
    reason = system.unquoted_line("a face is just above it at z = {z.to_fixed(3)}")
    Log.line("shadow: {name}: the floor may be marked too low, since {reason}")
  }
}

fn save_picture(folder: Path, name: Str, width: Side, pixels: [Rgb]) {
  file = png.encode(width, pixels.size / width, pixels)
  {
    io.make_folders(folder, durable: false)
    io.save("{folder}/{name}", file, durable: false)
  } catch e {
    fail Failure.output_lost(e.unquoted())
  }
}

fn print_counts(counts: Str) {
  io.write_stdout(counts) catch e {
    fail Failure.output_lost("the counts are incomplete: {e.unquoted()}")
  }
}

// Which pixels show the new building, or none if it isn't to be marked.
type Marks = List<Bool>?

// Saves each sun's picture, and returns the table of counts.
fn study_suns(
  study: Study,
  marks: Marks,
  balconies: [Balcony],
  suns: [NamedSun],
  folder: Path,
) -> Text {
  // The table comes from the study alone, so marking changes no count.
  claim if succeeds {
    result == report.format(
      balconies,
      suns.map(named => named.label),
      suns.map(named => study.under(named.sun).findings),
    )
  }

  var findings = List<List<Finding>>()
  for named in suns {
    outcome = study.under(named.sun)
    var pixels = picture.paint(study.view, named.sun, outcome.pixels)
    if marks is some(is_new) { pixels = picture.mark_new(study.view, is_new, pixels) }
    save_picture(folder, named.file_name, study.view.camera.width, pixels)
    findings.push(outcome.findings)
  }

  report.format(balconies, suns.map(named => named.label), findings)
}

// Saves each day's picture, and returns the table of minutes.
fn study_days(study: Study, marks: Marks, balconies: [Balcony], days: Days, folder: Path) -> Text {
  // The table comes from the study alone, so marking changes no row.
  claim if succeeds {
    result == report.format_days(balconies, days.dates, days.dates.map(date => {
      day.follow(study, days.almanac.suns_on(date, days.step), days.step, days.lit_share).findings
    }))
  }

  width = study.view.camera.width
  var findings = List<List<DayFinding>>()
  for date in days.dates {
    outcome = day.follow(study, days.almanac.suns_on(date, days.step), days.step, days.lit_share)
    var pixels = picture.paint_day(study.view, outcome.pixels)
    if marks is some(is_new) { pixels = picture.mark_new(study.view, is_new, pixels) }
    pixels += key.paint(date, width, marks_new: marks is not none)
    save_picture(folder, "day-{date}.png", width, pixels)
    findings.push(outcome.findings)
  }

  report.format_days(balconies, days.dates, findings)
}

fn run(options: Options) {
  // A viewer who's at or below the street gets a refusal, and no picture.
  claim if options.ground is some(ground) and options.eye.point.z <= ground {
    fails Failure.bad_input(_) and save_picture never called
  }

  // No picture is saved until the options have been accepted, along with every moment's sun.
  claim before save_picture(_, _, _, _) { Options.request returned _ }

  if options.ground is some(ground) and options.eye.point.z <= ground {
    fail Failure.bad_input("--eye has to be above --ground")
  }

  request = options.request()
  camera = options.camera()
  balconies = if options.balconies is some(file) { read_balconies(file) } else { List<Balcony>() }
  samples = sample_balconies(balconies, options.spacing)
  (before, after) = read_scenes(options.before, options.after)

  warn_of_low_floors(balconies, before, after)
  marks: Marks = if options.mark_new {
    marking.new_pixels(camera, before, after, options.ground)
  } else {
    none
  }

  study = Study(before, after, camera, options.ground, samples, options.map_size)
  counts = match request {
    :suns(suns) => study_suns(study, marks, balconies, suns, options.out.path())
    :days(days) => study_days(study, marks, balconies, days, options.out.path())
  }

  if options.balconies is not none { print_counts(counts) }
}

fn main() -> u8 {
  options = cli.read<Options>("shadow") catch e { return cli.report(e) }
  run(options) catch failure {
    return match failure {
      :bad_input(message) => io.report(2, "shadow: {system.unquoted_line(message)}")
      :output_lost(message) => io.report(3, "shadow: {system.unquoted_line(message)}")
    }
  }

  0
}
