// With --field-names, a subspecies isn't read as its species if the table may have it as another.
import server/scenarios { CommandResult }
import ./running { expect_run }
import ./tables { poa_table }

fn nearly_listed(name: Str, row: Str) -> Text {
  "old:2: \"{name}\" could be the table's \"{row}\", which may be another species: "
    + "write it just as the table does, or give it a row of its own if the epithet was reused\n"
}

test "a variety isn't read as its species if the table has it as a subspecies" with scenarios {
  before = "name\nPoa pratensis var. angustifolia\n"
  after = "name\nPoa angustifolia\n"
  stderr = nearly_listed("Poa pratensis var. angustifolia", "Poa pratensis subsp. angustifolia")
  expect_run(before, after, poa_table(), CommandResult { exit_code: 1, stderr }, "--field-names")
}

test "a subspecies isn't read as its species if the table has it with authorities" with scenarios {
  before = "name\nPoa pratensis subsp. angustifolia\n"
  after = "name\nPoa angustifolia\n"
  row = "Poa pratensis L. subsp. angustifolia (L.) Gaudin"
  stderr = nearly_listed("Poa pratensis subsp. angustifolia", row)
  expect_run(before, after, poa_table(row), CommandResult { exit_code: 1, stderr }, "--field-names")
}
