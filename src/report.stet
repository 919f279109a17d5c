// The table of counts that the command prints.
import unicode
import ./balcony { Balcony }
import ./exposure { Tally }
import ./study { Finding }
import ./sun { Sun }

// `findings` has a list for each sun, with an item for each balcony.
pub fn format(balconies: [Balcony], suns: [Sun], findings: [List<Finding>]) -> Text {
  var rows: List<List<Text>> = [
    [
      "balcony", "sun", "samples", "always-lit", "always-shaded", "newly-shaded", "newly-lit",
      "texel-cm",
    ],
  ]

  for i, balcony in balconies {
    var all = Finding { tally: Tally {}, texel_width: 0.0 }
    for k, sun in suns {
      finding = findings[k][i]
      rows.push(row(balcony.name, "{sun}", finding))
      all.tally = all.tally.plus(finding.tally)
      all.texel_width = max(all.texel_width, finding.texel_width)
    }

    if suns.size > 1 { rows.push(row(balcony.name, "all", all)) }
  }

  unicode.format_table(rows, [:left, :left, :right, :right, :right, :right, :right, :right])
}

fn row(name: Str, sun: Str, finding: Finding) -> List<Text> {
  tally = finding.tally
  [
    name,
    sun,
    "{tally.total()}",
    "{tally.always_lit}",
    "{tally.always_shaded}",
    "{tally.newly_shaded}",
    "{tally.newly_lit}",
    (finding.texel_width * 100.0).to_fixed(1),
  ]
}
