// Turns what each step of a day shows into a balcony's minutes of sun.
import ./calendar { Step }
import ./exposure { Exposure, Tally }

// The percentage of its samples that have to be lit for a balcony to have sun.
pub type LitShare = Int where 1 <= it <= 100, "must be from 1 to 100"

// What the work does to a whole balcony, under one sun.
pub fn judge(tally: Tally, share: LitShare) -> Exposure {
  // Each scene is judged by all that's lit in it, and just the share is enough.
  claim result.is_lit_before()
    == (100 * (tally.total() - tally.always_shaded - tally.newly_lit) >= share * tally.total())
  claim result.is_lit_after()
    == (100 * (tally.total() - tally.always_shaded - tally.newly_shaded) >= share * tally.total())

  // A balcony only loses or gains sun if some of its samples do.
  claim if result is :newly_shaded { tally.newly_shaded > 0 }
  claim if result is :newly_lit { tally.newly_lit > 0 }

  needed = share * tally.total()
  exposure.classify(
    100 * (tally.always_lit + tally.newly_shaded) >= needed,
    100 * (tally.always_lit + tally.newly_lit) >= needed,
  )
}

// The minutes start..end, counted from midnight.
pub data Period { start: Int, end: Int }

// One balcony's day, in minutes.
pub data Daylight { before: Int, after: Int, lost: Int, gained: Int, lost_at: List<Period> }

// `steps` says what the work does to the balcony in each step, from midnight on.
pub fn Daylight.of(steps: [Exposure], step: Step) -> Daylight {
  claim result.before == step * steps.count(each_step => each_step.is_lit_before())
  claim result.after == step * steps.count(each_step => each_step.is_lit_after())
  claim result.lost == step * steps.count(each_step => each_step is :newly_shaded)
  claim result.gained == step * steps.count(each_step => each_step is :newly_lit)

  // Each minute counts once.
  claim result.after == result.before - result.lost + result.gained
  claim result.lost_at.sum(period => period.end - period.start) == result.lost
  claim lists_lost_minutes(result.lost_at, steps, step)

  tally = Tally.of(steps)
  Daylight {
    before: step * (tally.always_lit + tally.newly_shaded),
    after: step * (tally.always_lit + tally.newly_lit),
    lost: step * tally.newly_shaded,
    gained: step * tally.newly_lit,
    lost_at: lost_periods(steps, step),
  }
}

// The periods are in order, don't touch, and have just the minutes of the lost steps.
spec fn lists_lost_minutes(periods: [Period], steps: [Exposure], step: Step) -> Bool {
  (every period in periods { 0 <= period.start < period.end <= steps.size * step })
    and (every i in 1..periods.size { periods[i - 1].end < periods[i].start })
    and every minute in 0..steps.size * step {
      (steps[minute / step] is :newly_shaded)
        == any period in periods { period.start <= minute < period.end }
    }
}

fn lost_periods(steps: [Exposure], step: Step) -> List<Period> {
  var periods = List<Period>()
  for i, each_step in steps {
    invariant periods.sum(period => period.end - period.start)
      == step * steps[..i].count(earlier => earlier is :newly_shaded)

    if each_step is not :newly_shaded { continue }
    (start, end) = (i * step, (i + 1) * step)
    if periods.last()?.end == start {
      periods[periods.size - 1].end = end
    } else {
      periods.push(Period { start, end })
    }
  }

  periods
}
