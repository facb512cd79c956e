const names_table: [u8] = embed "../example/names.csv"

fn report_for(before: [Str], after: [Str], extra_rows: [Text] = []) -> Text {
  names = taxonomy.read_table(names_table.utf8_lossy() + extra_rows.join("\n"))
  compared = comparison.compare(
    survey.read_survey("name\n" + before.join("\n"), :old, names),
    survey.read_survey("name\n" + after.join("\n"), :new, names),
  )
  text(compared, names)
}

test "a renamed species is a survivor, and explains both of its apparent changes" {
  expect report_for(["Carex glauca"], ["Carex flacca"]) == """
    Species lost               exactly 0
    Species gained             exactly 0
    Species that survived      exactly 1
    Species in the old survey  exactly 1  (1 record)
    Species in the new survey  exactly 1  (1 record)

    Certain survivors (1)
      Carex flacca

    Old records with no possible counterpart: none

    New records with no possible counterpart: none

    Apparent losses that naming alone could explain (1)
      Carex glauca (synonym)  is  Carex flacca

    Apparent gains that naming alone could explain (1)
      Carex flacca  is  Carex glauca (synonym)

    """
}

test "a split name that's in both lists isn't called a survivor" {
  report = report_for(["Festuca ovina"], ["Festuca ovina"])
  expect report.contains("Certain survivors: none")
  expect report.contains("same species (1)\n  Festuca ovina (split)  could be  Festuca ovina\n")
}

test "a large group is abridged" {
  report = report_for(["Carex sp."], [], List.filled_by(5, at => "Carex a{at},species"))
  expect report.contains("one of  Carex a0, Carex a1, Carex a2, Carex a3, Carex a4 and 3 more\n")
}

test "a name can't send commands to the terminal" {
  report = report_for(["Bad \u{1b}[2J"], [], ["Bad \u{1b}[2J,species"])
  expect report.contains("Bad \u{fffd}[2J") and not report.contains("\u{1b}")
}
