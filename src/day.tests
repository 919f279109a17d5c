import random { Rng }
import vectors { vec3 }
import ./balcony { Balcony }
import ./blocks { Block, mesh_of, random_blocks }
import ./camera { camera_at }
import ./geometry { up }
import ./tracer { jitter }
import ./view { View }

test "a point's change goes by whole hours, up to three" {
  (difference, hours) =
    each((1, 0), (59, 0), (60, 1), (119, 1), (120, 2), (179, 2), (180, 3), (1440, 3))
  expect Minutes { before: u16(difference), after: 0 }.change() == :less(hours)
  expect Minutes { before: 0, after: u16(difference) }.change() == :more(hours)
}

expect Minutes { before: 0, after: 0 }.change() == :no_sun
expect Minutes { before: 1, after: 1 }.change() == :same_sun

// A random redevelopment, under a few suns with some steps of night among them.
data Trial {
  before: List<Block>,
  after: List<Block>,
  balconies: List<Balcony>,
  suns: List<Sun?>,
  step: Step,
  share: LitShare,
}

fn Trial.new(seed: u32) -> Trial {
  var rng = random.new(seed)
  Trial {
    before: random_blocks(edit rng, 5),
    after: random_blocks(edit rng, 5),
    balconies: List.filled_by(3, i => random_balcony(edit rng, "{i}")),
    suns: List.filled_by(6, _ => random_sun(edit rng)),
    step: [1, 10, 15, 60][rng.below(4)],
    share: [1, 25, 50, 100][rng.below(4)],
  }
}

// It's large, so that it's often partly lit.
fn random_balcony(edit rng: Rng, name: Str) -> Balcony {
  corner = jitter(edit rng) * vec3(40.0, 40.0, 2.0) + up * 3.0
  Balcony { name, corner, along: vec3(20.0, 0.0, 0.0), across: vec3(0.0, 10.0, 0.0), normal: up }
}

fn random_sun(edit rng: Rng) -> Sun? {
  sun = Sun { azimuth: 360.0 * rng.float(), altitude: 60.0 * rng.float() - 10.0 }
  if sun.altitude > 0.0 { sun } else { none }
}

fn Trial.study(self, balconies: [Balcony], width: Int = 8, height: Int = 6) -> Study {
  camera = camera_at(vec3(0.0, 60.0, 60.0), up, 90.0, width, height)
  Study {
    before: mesh_of(@before),
    after: mesh_of(@after),
    view: View(camera, mesh_of(@after)),
    samples: balcony.sample(balconies, 2.5) catch _ { panic("they're small") },
    map_size: 64,
  }
}

fn Trial.outcome(self) -> DayOutcome { follow(@study(@balconies), @suns, @step, @share) }

// README.md's rules for a day, for a balcony that's asked about alone, one sun at a time.
fn Trial.model(self, balcony: Balcony) -> (List<Int>, F64, List<Int>) {
  var before = 0, after = 0, gained = 0, lost = List<Int>(), coarsest = 0.0
  for i, sun in @suns {
    risen = sun else continue
    finding = @study([balcony]).under(risen).findings[0]
    tally = finding.tally
    had_sun = (tally.always_lit + tally.newly_shaded) * 100 / tally.total() >= @share
    has_sun = (tally.always_lit + tally.newly_lit) * 100 / tally.total() >= @share
    coarsest = max(coarsest, finding.texel_width)
    for minute in i * @step..(i + 1) * @step {
      if had_sun { before += 1 }
      if has_sun { after += 1 }
      if has_sun and not had_sun { gained += 1 }
      if had_sun and not has_sun { lost.push(minute) }
    }
  }

  ([before, after, lost.size, gained], coarsest, lost)
}

test "a balcony's day is what its suns give it alone, one at a time" (seed: u32) {
  trial = Trial(seed)
  for i, finding in trial.outcome().findings {
    day = finding.daylight
    (minutes, coarsest, lost) = trial.model(trial.balconies[i])
    expect minutes == [day.before, day.after, day.lost, day.gained]
    expect finding.texel_width == coarsest
    expect lost == day.lost_at.flat_map(period => {
      List.filled_by(period.end - period.start, minute => period.start + minute)
    })
  }
}

fn expect_own_minutes_in_each_pixel(trial: Trial, width: Int, height: Int) {
  study = trial.study(trial.balconies, width, height)
  by_sun = trial.suns.filter_map(sun => study.under(try sun).pixels)
  for i, minutes in follow(study, trial.suns, trial.step, trial.share).pixels {
    expect Int(minutes.before)
      == trial.step * by_sun.count(pixels => pixels[i] is :always_lit | :newly_shaded)
    expect Int(minutes.after)
      == trial.step * by_sun.count(pixels => pixels[i] is :always_lit | :newly_lit)
  }
}

test "each pixel has its own point's minutes" (seed: u32) {
  expect_own_minutes_in_each_pixel(Trial(seed), 8, 6)
}

test "a view that takes several jobs has its own minutes in each pixel" {
  expect_own_minutes_in_each_pixel(Trial(1), 400, pixels_per_job / 400 + 50)
}

test "building gains no minute, demolishing loses none, and no work changes none" (seed: u32) {
  trial = Trial(seed)
  both = trial.before + trial.after
  built = Trial { ..trial, after: both }.outcome()
  expect built.findings.all(finding => finding.daylight.gained == 0)
  expect built.pixels.all(minutes => minutes.after <= minutes.before)
  demolished = Trial { ..trial, before: both }.outcome()
  expect demolished.findings.all(finding => finding.daylight.lost == 0)
  expect demolished.pixels.all(minutes => minutes.after >= minutes.before)
  untouched = Trial { ..trial, after: trial.before }.outcome()
  expect untouched.findings.all(finding => finding.daylight.lost + finding.daylight.gained == 0)
  expect untouched.pixels.all(minutes => minutes.after == minutes.before)
}

test "the trials have balconies and pixels that lose sun, and some that gain it" {
  outcomes = List.filled_by(10, seed => Trial(u32(seed)).outcome())
  days = outcomes.flat_map(outcome => outcome.findings.map(finding => finding.daylight))
  expect days.count(day => day.lost > 0) >= 5 and days.count(day => day.gained > 0) >= 5
  pixels = outcomes.flat_map(outcome => outcome.pixels)
  expect pixels.count(minutes => minutes.after < minutes.before) >= 20
  expect pixels.count(minutes => minutes.after > minutes.before) >= 20
}
