// Runs the whole command on drawn tables and lists. Most of these compare what it prints with the
// slow model's answer, and so try all the rules together.
import csv
import random
import server/scenarios { CommandResult, run_command, write_file }
import ./main
import ./meadows { ListRow, draw_list, draw_names, draw_table, list_text }
import ./model { Meadow, Model, cells_of, draw_meadow }
import ./taxonomy

fn run_on(meadow: Meadow, options: Str = "") -> CommandResult {
  write_file("old", list_text(meadow.before))
  write_file("new", list_text(meadow.after))
  write_file("table", meadow.table.text())
  leave_out = meadow.leave_out.map(name => "--leave-out '{name}'").join(" ")
  run_command(
    "old new table {options} {leave_out} {if meadow.in_field { "--field-names" } else { "" }}"
  )
}

fn printed_limits(meadow: Meadow) -> List<Text> {
  ran = run_on(meadow)
  expect ran.stderr == meadow.warning() and ran.exit_code == 0
  rows = ran.stdout.lines()[..5].map(line => cells_of(line))
  expect rows.map(row => row[0]) == [
    "Species lost",
    "Species gained",
    "Species that survived",
    "Species in the old survey",
    "Species in the new survey",
  ]

  for (row, is_new) in [(rows[3], false), (rows[4], true)] {
    compared = meadow.judged(is_new).count(judged => judged.verdict != "left out")
    expect row[2] == "({compared} record{if compared == 1 { "" } else { "s" }})"
  }

  rows.map(row => row[1])
}

test "the printed limits are the least and the most over every reading" (seed: u64) with scenarios {
  meadow = draw_meadow(seed, in_field: each(false, true), leaves_out: each(false, true))
  scenarios.run(main.main, autostart: false, () => {
    expect printed_limits(meadow) == meadow.limits()
  })
}

test "more stand-ins for unlisted species would give the same limits" (seed: u64) with scenarios {
  meadow = draw_meadow(seed, in_field: each(false, true), leaves_out: each(false, true))
  scenarios.run(main.main, autostart: false, () => {
    expect printed_limits(meadow) == meadow.limits(stand_ins: 4)
  })
}

test "--csv has the model's row for every record of a drawn meadow" (seed: u64) with scenarios {
  meadow = draw_meadow(seed, in_field: each(false, true), leaves_out: each(false, true))
  var expected = List<List<Text>>()
  for era in taxonomy.Era.all {
    for judged in meadow.judged(era is :new) {
      expected.push([
        era.name,
        "{judged.record.line}",
        judged.record.row.written(),
        judged.verdict,
        judged.record.described().join("; "),
        judged.counterparts.map(other => other.row.written()).join("; "),
        judged.accounted_by.map(member => member.row.written()) else "",
      ])
    }
  }

  scenarios.run(main.main, autostart: false, () => {
    ran = run_on(meadow, "--csv")
    expect ran.stderr == meadow.warning()
    var reader = csv.reader(ran.stdout, ',')
    expect reader.read_all()[1..] == expected
  })
}

// Returns a place such as "old:3" for each row to mend. An "spp." can't be judged until all the
// other rows are understood.
fn places_to_mend(model: Model, rows: [ListRow], era: taxonomy.Era) -> List<Text> {
  var lines = List<Int>()
  for at, row in rows {
    if model.species_of(row, rows, era is :new) is none and not rows[..at].has(row) {
      lines.push(at + 2)
    }
  }

  if lines.is_empty() {
    records = model.records(rows, era is :new)
    lines = records.filter(record => record.is_uncountable(records)).map(record => record.line)
  }

  lines.map(line => "{era.name}:{line}")
}

test "just the rows that a drawn table doesn't explain are refused" (seed: u64) with scenarios {
  var rng = random.new(seed)
  model = Model { table: draw_table(edit rng) }
  in_field = each(false, true)
  before = draw_list(edit rng, model.table, in_field)
  after = draw_list(edit rng, model.table, in_field)
  leave_out = each(List<Text>(), draw_names(edit rng, model.table))
  expected = places_to_mend(model, before, :old) + places_to_mend(model, after, :new)
  scenarios.run(main.main, autostart: false, () => {
    meadow = Meadow { table: model.table, before, after, in_field, leave_out }
    ran = run_on(meadow)
    if expected.is_empty() {
      expect ran.stderr == meadow.warning()
    } else {
      expect ran.stderr.lines().map(line => "{line.cut_text(": ").0}") == expected
    }

    expect ran.exit_code == if expected.is_empty() { 0 } else { 1 }
    expect (ran.stdout != "") == expected.is_empty()
  })
}

test "a list that's accepted without --field-names gets the same answer with it" (seed: u64)
    with scenarios {
  meadow = draw_meadow(seed, leaves_out: each(false, true))
  format = each("", "--csv")
  scenarios.run(main.main, autostart: false, () => {
    expect run_on(meadow, "{format} --field-names") == run_on(meadow, format)
  })
}
