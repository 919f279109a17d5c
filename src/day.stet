// Follows the sun through a day, and adds up the minutes of sun at each pixel and balcony.
import ./calendar { Step }
import ./daylight { Daylight, LitShare }
import ./exposure { Exposure }
import ./study { Study }
import ./sun { Sun }

const pixels_per_job = 1 << 16

// How long one point has the sun.
pub data Minutes { before: u16 = 0, after: u16 = 0 }

// A difference in whole hours, where 3 stands for 3 or more.
pub type Hours = Int where 0 <= it <= 3

// What the work does to one point's day.
pub type Change = no_sun | same_sun | less(Hours) | more(Hours)

pub fn Minutes.change(self) -> Change {
  claim match result {
    :no_sun => @before == 0 and @after == 0
    :same_sun => @before == @after and @before > 0
    :less(hours) => is_in_band(@before - @after, hours)
    :more(hours) => is_in_band(@after - @before, hours)
  }

  gain = Int(@after) - Int(@before)
  hours = min(gain.abs() / 60, 3)
  if gain < 0 { return :less(hours) }
  if gain > 0 { return :more(hours) }
  if @before == 0 { :no_sun } else { :same_sun }
}

spec fn is_in_band(minutes: Int, hours: Hours) -> Bool {
  match hours {
    0 => 0 < minutes < 60
    1 => 60 <= minutes < 120
    2 => 120 <= minutes < 180
    else => 180 <= minutes
  }
}

// One balcony's day, and the width in meters of the coarsest texel that it rests on.
pub data DayFinding { daylight: Daylight, texel_width: F64 }

// What one day shows, for each of the view's pixels and for each balcony.
pub data DayOutcome { pixels: List<Minutes>, findings: List<DayFinding> }

// What a balcony's counts under one sun say of it. Without a sun, it has none.
spec fn verdict(study: Study, balcony: Int, sun: Sun?, share: LitShare) -> Exposure {
  risen = sun else return :always_shaded
  finding = study.under(risen).findings.get(balcony) else return :always_shaded
  daylight.judge(finding.tally, share)
}

// `suns` has an item for each step, which is none if the sun isn't above the horizon.
pub fn follow(study: Study, suns: [Sun?], step: Step, share: LitShare) -> DayOutcome {
  claim result.findings.size == study.samples.bounds.size - 1

  // A day agrees with the counts that its suns give one at a time.
  claim every i, finding in result.findings {
    finding.daylight == Daylight.of(suns.map(sun => verdict(study, i, sun, share)), step)
  }

  // If nothing is built or pulled down, nobody loses or gains a minute.
  claim if identical(study.before, study.after) {
    every finding in result.findings { finding.daylight.lost == 0 and finding.daylight.gained == 0 }
  }

  balcony_count = study.samples.bounds.size - 1
  var pixels = List.filled(study.view.pixel_count(), Minutes {})
  var texel_widths = List.filled(balcony_count, 0.0)
  var by_step = List<List<Exposure>>()
  for at, sun in suns {
    invariant by_step.size == at and texel_widths.size == balcony_count
    invariant every k in 0..at {
      by_step[k].size == balcony_count
        and every i in 0..balcony_count { by_step[k][i] == verdict(study, i, suns[k], share) }
    }

    invariant if identical(study.before, study.after) {
      every of_step in by_step {
        every answer in of_step { answer is :always_lit | :always_shaded }
      }
    }

    if sun is some(risen) {
      outcome = study.under(risen)
      add_step(edit pixels, outcome.pixels, step)
      for i, edit width in texel_widths { width = max(width, outcome.findings[i].texel_width) }
      by_step.push(outcome.findings.map(finding => daylight.judge(finding.tally, share)))
    } else {
      by_step.push(List.filled(balcony_count, Exposure.always_shaded))
    }
  }

  findings = List.filled_by(balcony_count, i => {
    steps = by_step.map(of_step => of_step[i])
    prove steps == suns.map(sun => verdict(study, i, sun, share))
    DayFinding { daylight: Daylight.of(steps, step), texel_width: texel_widths[i] }
  })

  DayOutcome { pixels, findings }
}

fn add_step(edit pixels: [Minutes], exposures: [Exposure], step: Step) {
  pixels.parallel_chunks(pixels_per_job, (first, edit part) => {
    for i, edit minutes in part {
      if exposures[first + i].is_lit_before() { minutes.before += u16(step) }
      if exposures[first + i].is_lit_after() { minutes.after += u16(step) }
    }
  })
}
