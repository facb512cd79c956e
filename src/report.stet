// Writes a comparison for a person to read.
import unicode
import ./comparison { Comparison, Side }
import ./limits { Span }
import ./survey { Survey }
import ./taxonomy { Taxonomy }
import ./verdicts { Verdict }

const max_names_shown = 6

type Rows = List<List<Text>>

pub fn text(compared: Comparison, names: Taxonomy, shows_left_out: Bool = false) -> Text {
  before = View { own: compared.before, other: compared.after, names }
  after = View { own: compared.after, other: compared.before, names }
  [
    summary(compared),
    section("Certain survivors", before.survivors()),
    section("Old records with no possible counterpart", before.without_counterpart()),
    section("New records with no possible counterpart", after.without_counterpart()),
    section("Apparent losses that naming alone could explain", before.apparent_changes()),
    section("Apparent gains that naming alone could explain", after.apparent_changes()),
    section_if_any(
      "Names in both lists that may not be the same species",
      before.same_names() + after.same_names_left_over(),
    ),
    section_if_any(
      "Broad records that add no species",
      before.accounted_for() + after.accounted_for(),
    ),
    section_if_any(
      "Counted as changes, since only those broad records could match them",
      before.outmatched() + after.outmatched(),
    ),
    section_if_any("What the ambiguous records could mean", before.ambiguous() + after.ambiguous()),
    section_if_any("Doubtful records", before.doubtful() + after.doubtful()),
    if shows_left_out { section("Left out", before.left_out() + after.left_out()) } else { "" },
  ].join("")
}

fn summary(compared: Comparison) -> Text {
  found = compared.limits
  rows: Rows = [
    ["Species lost", span_text(found.lost)],
    ["Species gained", span_text(found.gained)],
    ["Species that survived", span_text(found.survived)],
    ["Species in the old survey", span_text(found.in_old), record_count(compared.before)],
    ["Species in the new survey", span_text(found.in_new), record_count(compared.after)],
  ]
  unicode.format_table(rows, [])
}

fn span_text(span: Span) -> Text {
  if span.least == span.most { "exactly {span.least}" } else { "{span.least} to {span.most}" }
}

fn record_count(side: Side) -> Text {
  compared = side.findings.count(finding => finding.verdict is not :left_out)
  "({compared.with_noun("record", "records")})"
}

fn section(title: Str, rows: Rows) -> Text {
  if rows.is_empty() { return "\n{title}: none\n" }
  var lines = "\n{title} ({rows.size})\n"
  for line in unicode.format_table(rows, []).lines() { lines.add("  {line}\n") }
  lines
}

fn section_if_any(title: Str, rows: Rows) -> Text {
  if rows.is_empty() { "" } else { section(title, rows) }
}

// The comparison, as it's seen from one of its surveys.
type View { own: read Side, other: read Side, names: read Taxonomy }

fn View.records_where(self, keep: fn(Size) -> Bool) -> List<Size> {
  var kept = List<Size>()
  for at in 0..@own.findings.size {
    if keep(at) { kept.push(at) }
  }

  kept
}

fn View.verdict(self, at: Size) -> Verdict { @own.findings[at].verdict }
fn View.era(self) -> Text { @own.survey.era.name }
fn View.label(self, at: Size) -> Text { label(@own.survey, at, @names) }

fn View.meaning(self, at: Size) -> List<Text> { @names.describe(@own.survey.records[at].species) }

// A survivor's vaguer counterparts aren't shown, since it doesn't depend on them.
fn View.matches(self, at: Size) -> List<Size> {
  @own.findings[at].counterparts.filter(other => {
    @verdict(at) is not :survivor or @other.survey.records[other].is_exact()
  })
}

fn View.matches_text(self, at: Size) -> Text {
  abridged(@matches(at).map(other => label(@other.survey, other, @names)))
}

fn View.namesakes(self, at: Size) -> List<Size> {
  @matches(at).filter(other => @other.survey.labels[other].has_same_name(@own.survey.labels[at]))
}

fn View.matches_own_name(self, at: Size) -> Bool { not @namesakes(at).is_empty() }

// Names that were merged are one survivor.
fn View.survivors(self) -> Rows {
  species = @records_where(at => @verdict(at) is :survivor).flat_map(at => @meaning(at))
  Set.of(species).keys().sorted().map(name => [name])
}

fn View.without_counterpart(self) -> Rows {
  @records_where(at => @verdict(at) is :no_counterpart).map(at => {
    var row: List<Text> = [@label(at)]
    if @own.survey.records[at].is_exact() {
      modern = @meaning(at)[0]
      written = @own.survey.labels[at].name
      if unicode.name_key(modern) != unicode.name_key(written) { row.push("now {modern}") }
    }

    row
  })
}

fn View.apparent_changes(self) -> Rows {
  changed = @records_where(at => {
    @verdict(at) is :survivor | :possible_match and not @matches_own_name(at)
  })

  changed.map(at => {
    [@label(at), if @verdict(at) is :survivor { "is" } else { "could be" }, @matches_text(at)]
  })
}

fn View.same_names(self) -> Rows {
  @records_where(at => @verdict(at) is :possible_match and @matches_own_name(at))
    .map(at => [@label(at), "could be", @matches_text(at)])
}

// The records that the other survey's `same_names` don't show, since their namesakes there have
// another verdict.
fn View.same_names_left_over(self) -> Rows {
  @records_where(at => @verdict(at) is :possible_match and @matches_own_name(at))
    .filter(
      at => @namesakes(at).all(other => @other.findings[other].verdict is not :possible_match)
    )
    .map(at => [@label(at), "could have been", @matches_text(at)])
}

fn View.accounted_for(self) -> Rows {
  var rows: Rows = []
  for at, finding in @own.findings {
    member = finding.accounted_by else continue
    rows.push([@era(), @label(at), "is accounted for by", @label(member)])
  }

  rows
}

fn View.outmatched(self) -> Rows {
  @records_where(at => @verdict(at) is :outmatched)
    .map(at => [@era(), @label(at), "could only match", @matches_text(at)])
}

fn View.ambiguous(self) -> Rows {
  @records_where(at => @verdict(at) is not :left_out and not @own.survey.records[at].is_exact())
    .map(at => {
      how_many = if @own.survey.records[at].is_broad { "one of" } else { "one or more of" }
      [@era(), @label(at), how_many, abridged(@meaning(at))]
    })
}

fn View.doubtful(self) -> Rows {
  @records_where(at => @verdict(at) is :doubtful)
    .map(at => [@era(), @label(at), "could be", @matches_text(at)])
}

fn View.left_out(self) -> Rows {
  @records_where(at => @verdict(at) is :left_out).map(at => [@era(), @label(at)])
}

// The name as it was written, with what has happened to it.
fn label(listed: Survey, at: Size, names: Taxonomy) -> Text {
  written = listed.labels[at]
  var notes = List<Text>()
  if written.sense is :plain(id) and names.change_name(id, listed.era) is some(change) {
    notes.push(change)
  }

  if not written.could_be.is_empty() { notes.push("narrowed to {written.could_be}") }
  if notes.is_empty() { written.name } else { "{written.name} ({notes.join(", ")})" }
}

fn abridged(items: [Text]) -> Text {
  if items.size <= max_names_shown { return items.join(", ") }
  shown = items[..max_names_shown - 1]
  "{shown.join(", ")} and {items.size - shown.size} more"
}
