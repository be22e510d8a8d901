// Writes what the audits found, for a person to read.
import unicode
import ./audit { Audit }
import ./keymap { Binding }
import ./label
import ./layout { Layout }

// Returns a table with a row for each binding, and a column for each platform.
pub fn labels(bindings: [Binding], audits: [Audit], layout: Layout) -> Text {
  var heading: List<Text> = ["Action", "Screens"]
  for audit in audits { heading.push(audit.platform.title) }

  var rows: List<List<Text>> = [heading]
  for at, binding in bindings {
    var row: List<Text> = [binding.action, binding.scope.screens.join(", ")]
    for audit in audits { row.push(label_in(audit, at, layout)) }
    rows.push(row)
  }

  unicode.format_table(rows, [])
}

fn label_in(audit: Audit, binding: Int, layout: Layout) -> Text {
  match audit.resolutions[binding] {
    :keys(presses) => label.of(presses, audit.platform, layout)
    :impossible(_) => "(no keys)"
    :other_platform => "n/a"
  }
}
