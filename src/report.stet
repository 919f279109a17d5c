// The tables that the command prints.
import unicode
import ./balcony { Balcony }
import ./calendar { ClockTime, Date }
import ./day { DayFinding }
import ./daylight { Period }
import ./study { Finding }

// `suns` has their labels. `findings` has a list for each sun, with an item for each balcony.
pub fn format(balconies: [Balcony], suns: [Text], findings: [List<Finding>]) -> Text {
  var rows: List<List<Text>> = [
    [
      "balcony", "sun", "samples", "always-lit", "always-shaded", "newly-shaded", "newly-lit",
      "texel-cm",
    ],
  ]

  for i, balcony in balconies {
    by_sun = findings.map(of_sun => of_sun[i])
    for k, sun in suns { rows.push(row(balcony.name, sun, by_sun[k])) }
    if suns.size > 1 {
      rows.push(row(balcony.name, "all", Finding.total_of(by_sun)))
    }
  }

  unicode.format_table(rows, [:left, :left, :right, :right, :right, :right, :right, :right])
}

fn row(name: Str, sun: Str, finding: Finding) -> List<Text> {
  tally = finding.tally
  [
    name,
    sun,
    "{tally.total()}",
    "{tally.always_lit}",
    "{tally.always_shaded}",
    "{tally.newly_shaded}",
    "{tally.newly_lit}",
    centimeters(finding.texel_width),
  ]
}

// `findings` has a list for each date, with an item for each balcony.
pub fn format_days(balconies: [Balcony], dates: [Date], findings: [List<DayFinding>]) -> Text {
  var rows: List<List<Text>> = [
    ["balcony", "date", "min-before", "min-after", "min-lost", "min-gained", "texel-cm", "lost-at"],
  ]

  for k, date in dates {
    for i in worst_first(findings[k]) {
      rows.push(day_row(balconies[i].name, date, findings[k][i]))
    }
  }

  unicode.format_table(rows, [:left, :left, :right, :right, :right, :right, :right, :left])
}

// The findings' positions, from the largest net loss down. Ties keep their order.
fn worst_first(findings: [DayFinding]) -> List<Int> {
  // No balcony is left out or listed twice.
  claim is_permutation(result, range_list(0, findings.size))

  List
    .filled_by(findings.size, i => i)
    .sorted_by(i => findings[i].daylight.after - findings[i].daylight.before)
}

fn day_row(name: Str, date: Date, finding: DayFinding) -> List<Text> {
  daylight = finding.daylight
  [
    name,
    "{date}",
    "{daylight.before}",
    "{daylight.after}",
    "{daylight.lost}",
    "{daylight.gained}",
    centimeters(finding.texel_width),
    list_periods(daylight.lost_at),
  ]
}

fn list_periods(periods: [Period]) -> Text {
  if periods.is_empty() { return "-" }
  periods
    .map(period => "{ClockTime { minutes: period.start }}-{ClockTime { minutes: period.end }}")
    .join(",")
}

fn centimeters(meters: F64) -> Text { (meters * 100.0).to_fixed(1) }
