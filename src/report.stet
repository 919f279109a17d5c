// The table of counts that the command prints.
import unicode
import ./balcony { Balcony }
import ./study { Finding }

// `suns` has their labels. `findings` has a list for each sun, with an item for each balcony.
pub fn format(balconies: [Balcony], suns: [Text], findings: [List<Finding>]) -> Text {
  var rows: List<List<Text>> = [
    [
      "balcony", "sun", "samples", "always-lit", "always-shaded", "newly-shaded", "newly-lit",
      "texel-cm",
    ],
  ]

  for i, balcony in balconies {
    by_sun = findings.map(of_sun => of_sun[i])
    for k, sun in suns { rows.push(row(balcony.name, sun, by_sun[k])) }
    if suns.size > 1 {
      rows.push(row(balcony.name, "all", Finding.total_of(by_sun)))
    }
  }

  unicode.format_table(rows, [:left, :left, :right, :right, :right, :right, :right, :right])
}

fn row(name: Str, sun: Str, finding: Finding) -> List<Text> {
  tally = finding.tally
  [
    name,
    sun,
    "{tally.total()}",
    "{tally.always_lit}",
    "{tally.always_shaded}",
    "{tally.newly_shaded}",
    "{tally.newly_lit}",
    (finding.texel_width * 100.0).to_fixed(1),
  ]
}
