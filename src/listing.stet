// Writes a comparison as CSV, with a row for each record and nothing abridged.
import csv
import ./comparison { Comparison, Side }
import ./taxonomy { Taxonomy }

pub fn text(compared: Comparison, names: Taxonomy) -> Text {
  var writer = csv.Writer.for_people(',', line_ending: :lf)
  writer.write_row([
    "list", "line", "name", "verdict", "could mean", "counterparts", "accounted for by",
  ])
  write_side(edit writer, compared.before, compared.after, names)
  write_side(edit writer, compared.after, compared.before, names)
  writer.take_text()
}

fn write_side(edit writer: csv.Writer, own: Side, other: Side, names: Taxonomy) {
  for at, finding in own.findings {
    label = own.survey.labels[at]
    writer.write_row([
      own.survey.era.name,
      "{label.line}",
      label.name,
      finding.verdict.name.replace("_", " "),
      names.describe(own.survey.records[at].species).join("; "),
      finding.counterparts.map(counterpart => other.survey.labels[counterpart].name).join("; "),
      if finding.accounted_by is some(member) { own.survey.labels[member].name } else { "" },
    ])
  }
}
