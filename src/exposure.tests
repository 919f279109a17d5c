expect classify(true, true) == :always_lit
expect classify(false, false) == :always_shaded
expect Tally.of([]) == Tally {}

expect Tally.of([:newly_shaded, :always_lit, :newly_shaded])
  == Tally { always_lit: 1, newly_shaded: 2 }

test "two tallies add up to the tally of all their samples" (a: List<Exposure>, b: List<Exposure>) {
  expect Tally.of(a).plus(Tally.of(b)) == Tally.of(a + b)
}

expect tally_groups([:newly_lit, :always_lit, :always_lit], [0, 1, 1, 3])
  == [Tally { newly_lit: 1 }, Tally {}, Tally { always_lit: 2 }]
