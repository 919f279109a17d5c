test judge {
  Tally { always_lit: 1, always_shaded: 3 }, 25   => :always_lit
  Tally { always_lit: 1, always_shaded: 3 }, 26   => :always_shaded
  Tally { always_lit: 1, newly_shaded: 3 }, 25    => :always_lit
  Tally { always_lit: 999, newly_shaded: 1 }, 100 => :newly_shaded
  Tally { newly_lit: 1, always_shaded: 99 }, 1    => :newly_lit
  Tally { newly_lit: 1, always_shaded: 100 }, 1   => :always_shaded
  Tally { newly_shaded: 2, newly_lit: 2 }, 50     => :always_lit
}

expect Daylight.of([], 10) == Daylight { before: 0, after: 0, lost: 0, gained: 0, lost_at: [] }

test "lost steps are joined only where they touch" {
  day = Daylight.of([:newly_shaded, :newly_shaded, :newly_lit, :always_lit, :newly_shaded], 15)
  lost_at: List<Period> = [Period { start: 0, end: 30 }, Period { start: 60, end: 75 }]
  expect day == Daylight { before: 60, after: 30, lost: 45, gained: 15, lost_at }
}

test "each minute counts once" (steps: List<Exposure>, step: Step) {
  day = Daylight.of(steps, step)
  expect day.after == day.before - day.lost + day.gained
  listed = day.lost_at.flat_map(period => {
    List.filled_by(period.end - period.start, i => period.start + i)
  })

  minutes = List.filled_by(steps.size * step, minute => minute)
  expect listed == minutes.filter(minute => steps[minute / step] == :newly_shaded)
  expect listed.size == day.lost
}
