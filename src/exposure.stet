// What the work does to the sunlight on one point, and counts of that over many points.

pub type Exposure = always_lit | always_shaded | newly_shaded | newly_lit

pub table classify(is_lit_before: Bool, is_lit_after: Bool) -> Exposure {
  true  | true  => :always_lit
  false | false => :always_shaded
  true  | false => :newly_shaded
  false | true  => :newly_lit
}

// The tower is blamed for just the sun that was there and is gone, and credited with just the
// reverse.
claim every before: Bool, after: Bool {
  (classify(before, after) is :newly_shaded) == (before and not after)
    and (classify(before, after) is :newly_lit) == (after and not before)
}

pub fn Exposure.is_lit_before(self) -> Bool { self is :always_lit | :newly_shaded }
pub fn Exposure.is_lit_after(self) -> Bool { self is :always_lit | :newly_lit }

claim every before: Bool, after: Bool {
  classify(before, after).is_lit_before() == before
    and classify(before, after).is_lit_after() == after
}

pub data Tally {
  always_lit: Size = 0,
  always_shaded: Size = 0,
  newly_shaded: Size = 0,
  newly_lit: Size = 0,
}

pub fn Tally.of(samples: [Exposure]) -> Tally {
  claim result.always_lit == samples.count(sample => sample is :always_lit)
  claim result.always_shaded == samples.count(sample => sample is :always_shaded)
  claim result.newly_shaded == samples.count(sample => sample is :newly_shaded)
  claim result.newly_lit == samples.count(sample => sample is :newly_lit)

  // No sample is lost or counted twice.
  claim result.total() == samples.size

  var tally = Tally {}
  for sample in samples {
    match sample {
      :always_lit => tally.always_lit += 1
      :always_shaded => tally.always_shaded += 1
      :newly_shaded => tally.newly_shaded += 1
      :newly_lit => tally.newly_lit += 1
    }
  }

  tally
}

pub fn Tally.total(self) -> Int { @always_lit + @always_shaded + @newly_shaded + @newly_lit }

pub fn Tally.plus(self, other: Tally) -> Tally {
  claim result.total() == @total() + other.total()

  Tally {
    always_lit: @always_lit + other.always_lit,
    always_shaded: @always_shaded + other.always_shaded,
    newly_shaded: @newly_shaded + other.newly_shaded,
    newly_lit: @newly_lit + other.newly_lit,
  }
}

// Counts each group of samples, where group `i` is `samples[bounds[i]..bounds[i + 1]]`.
pub fn tally_groups(samples: [Exposure], bounds: [Int]) -> List<Tally> {
  proved require bounds.size > 0, bounds[0] == 0, bounds[bounds.size - 1] == samples.size
  proved require every i in 1..bounds.size { 0 <= bounds[i - 1] <= bounds[i] <= samples.size }
  claim result.size == bounds.size - 1
  claim every i, tally in result { tally == Tally.of(samples[bounds[i]..bounds[i + 1]]) }

  // Each sample is counted for exactly one group.
  claim result.sum(tally => tally.total()) == samples.size

  var tallies = List<Tally>()
  for i in 0..bounds.size - 1 { tallies.push(Tally.of(samples[bounds[i]..bounds[i + 1]])) }
  tallies
}
