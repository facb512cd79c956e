import ./comparing { compare_lists, compare_meadow, list_of, names_of }
import ./model { Judged, Meadow, ModelRecord, cells_of, draw_meadow, is_same_name }
import ./taxonomy { Era }

const names_table: [u8] = embed "../example/names.csv"

fn report_for(
  before: [Str],
  after: [Str],
  extra_rows: [Text] = [],
  in_field: Bool = false,
) -> Text {
  names = taxonomy.read_table(names_table.utf8_lossy() + extra_rows.join("\n"))
  text(compare_lists(names, list_of(before), list_of(after), in_field), names)
}

test "a renamed species is a survivor, and explains both of its apparent changes" {
  expect report_for(["Carex glauca"], ["Carex flacca"]) == """
    Species lost               exactly 0
    Species gained             exactly 0
    Species that survived      exactly 1
    Species in the old survey  exactly 1  (1 record)
    Species in the new survey  exactly 1  (1 record)

    Certain survivors (1)
      Carex flacca

    Old records with no possible counterpart: none

    New records with no possible counterpart: none

    Apparent losses that naming alone could explain (1)
      Carex glauca (synonym)  is  Carex flacca

    Apparent gains that naming alone could explain (1)
      Carex flacca  is  Carex glauca (synonym)

    """
}

test "a split name that's in both lists isn't called a survivor" {
  report = report_for(["Festuca ovina"], ["Festuca ovina"])
  expect report.contains("Certain survivors: none")
  expect report.contains("same species (1)\n  Festuca ovina (split)  could be  Festuca ovina\n")
}

test "a large group is abridged" {
  report = report_for(["Carex sp."], [], List.filled_by(5, at => "Carex a{at},species"))
  expect report.contains("one of  Carex a0, Carex a1, Carex a2, Carex a3, Carex a4 and 3 more\n")
}

test "a name can't send commands to the terminal" {
  report = report_for(["Bad \u{1b}[2J"], [], ["Bad \u{1b}[2J,species"])
  expect report.contains("Bad \u{fffd}[2J") and not report.contains("\u{1b}")
}

test "a new record is shown even if its old namesake is in another section" {
  report = report_for(["Carex sp.", "Carex hirta"], ["Carex sp."])
  expect report.contains("same species (1)\n  Carex sp.  could have been  Carex sp., Carex hirta\n")
}

test "a name with a sense is a name of its own, with no note" {
  differing = report_for(["Festuca ovina agg."], ["Festuca ovina s.l."], in_field: true)
  expect differing.contains("explain (1)\n  Festuca ovina agg.  could be  Festuca ovina s.l.\n")

  same = report_for(["Festuca ovina L. AGG."], ["Festuca ovina agg."], in_field: true)
  expect same.contains("same species (1)\n  Festuca ovina AGG.  could be  Festuca ovina agg.\n")
}

// The rows of each section that has any, by its title.
type Sections = Map<Text, Rows>

fn printed_sections(meadow: Meadow) -> Sections {
  shows_left_out = not meadow.leave_out.is_empty()
  report = text(compare_meadow(meadow), names_of(meadow), shows_left_out)
  var sections: Sections = Map()
  for paragraph in report.split_text("\n\n").list()[1..] {
    lines = paragraph.lines()
    if lines.size == 1 and lines[0].ends_with(": none") { continue }
    (title, count) = lines[0].cut_text(" (")
    expect count == "{lines.size - 1})"
    sections[title] = lines[1..].map(line => cells_of(line))
  }

  sections
}

fn expected_sections(meadow: Meadow) -> Sections {
  var sections: Sections = Map(), survivors = Set<Text>()
  for era in Era.all {
    for judged in meadow.judged(era is :new) {
      if judged.verdict == "survivor" { survivors.add_all(judged.record.species) }
      for (title, row) in expected_rows(meadow, judged, era) {
        sections.get_or_insert(title, []).push(row)
      }
    }
  }

  if not survivors.is_empty() {
    sections["Certain survivors"] = survivors.keys().sorted().map(name => [name])
  }

  sections
}

// Returns the rows that are about one record, each with its section's title.
fn expected_rows(meadow: Meadow, judged: Judged, era: Era) -> List<(Text, List<Text>)> {
  record = judged.record
  is_new = era is :new
  label = meadow.label(record.row, is_new)
  if judged.verdict == "left out" { return [("Left out", [era.name, label])] }
  matches = judged.counterparts.filter(it => judged.verdict != "survivor" or it.species.size == 1)
  matches_text = matches.map(other => meadow.label(other.row, not is_new)).join(", ")
  is_in_both_lists = matches.any(other => is_same_name(other.row, record.row))
  apparent = "Apparent {if is_new { "gains" } else { "losses" }} that naming alone could explain"
  same_names = "Names in both lists that may not be the same species"
  var rows = List<(Text, List<Text>)>()
  match judged.verdict {
    "survivor" if not is_in_both_lists => rows.push((apparent, [label, "is", matches_text]))
    "no counterpart" => {
      var row: List<Text> = [label]
      if record.species.keys() is [only] and only != record.row.written() { row.push("now {only}") }
      rows.push(("{if is_new { "New" } else { "Old" }} records with no possible counterpart", row))
    }
    "possible match" => if not is_in_both_lists {
      rows.push((apparent, [label, "could be", matches_text]))
    } else if not is_new {
      rows.push((same_names, [label, "could be", matches_text]))
    } else if not is_shown_by_old_namesake(meadow, record) {
      rows.push((same_names, [label, "could have been", matches_text]))
    }
    "outmatched" => rows.push(
      (
        "Counted as changes, since only those broad records could match them",
        [era.name, label, "could only match", matches_text],
      )
    )
    "doubtful" => rows.push(("Doubtful records", [era.name, label, "could be", matches_text]))
    else => {}
  }

  if judged.accounted_by is some(member) {
    row: List<Text> = [era.name, label, "is accounted for by", meadow.label(member.row, is_new)]
    rows.push(("Broad records that add no species", row))
  }

  if record.species.size > 1 {
    how_many = if record.is_broad { "one of" } else { "one or more of" }
    row: List<Text> = [era.name, label, how_many, record.described().join(", ")]
    rows.push(("What the ambiguous records could mean", row))
  }

  rows
}

fn is_shown_by_old_namesake(meadow: Meadow, record: ModelRecord) -> Bool {
  meadow.judged(is_new: false).any(namesake => {
    is_same_name(namesake.record.row, record.row)
      and namesake.verdict == "possible match"
      and namesake.counterparts.has(record)
  })
}

test "each record of a drawn meadow is shown in its own sections, and no others" (seed: u64) {
  meadow = draw_meadow(seed, in_field: each(false, true), leaves_out: each(false, true))
  expect printed_sections(meadow) == expected_sections(meadow)
}
