// The command line, the output and the exit codes, tried on the example with the real main. Each
// rule's worked cases are in rules/, and the runs on drawn input are in drawn_runs.tests.
import server/scenarios { CommandResult, run_command, write_file }

const old_list: [u8] = embed "../example/1976.csv"
const new_list: [u8] = embed "../example/2026.csv"
const names_table: [u8] = embed "../example/names.csv"
const example_report: [u8] = embed "../example/report.txt"

fn with_example(scene: fn()) {
  scenarios.run(main, autostart: false, () => {
    write_file("old", old_list)
    write_file("new", new_list)
    write_file("table", names_table)
    scene()
  })
}

test "the example meadow" with scenarios {
  with_example(() => {
    expect run_command("old new table") == CommandResult { stdout: example_report.utf8_lossy() }
  })
}

test "--csv has a row for each record" with scenarios {
  with_example(() => {
    write_file("old", "name\nCarex glauca\nCarex sp.\nFestuca ovina\nOrchis morio\n")
    write_file("new", "name\nCarex flacca\nCarex hirta\nFestuca filiformis\n")
    stdout = """
      list,line,name,verdict,could mean,counterparts,accounted for by
      old,2,Carex glauca,survivor,Carex flacca,Carex flacca,
      "old","3","Carex sp.","accounted for","Carex flacca; Carex hirta; an unlisted species","Carex flacca; Carex hirta","Carex glauca"
      "old","4","Festuca ovina","possible match","Festuca filiformis; Festuca ovina","Festuca filiformis",""
      old,5,Orchis morio,no counterpart,Anacamptis morio,,
      "new","2","Carex flacca","survivor","Carex flacca","Carex glauca; Carex sp.",""
      new,3,Carex hirta,outmatched,Carex hirta,Carex sp.,
      new,4,Festuca filiformis,possible match,Festuca filiformis,Festuca ovina,

      """
    expect run_command("old new table --csv") == CommandResult { stdout }
  })
}

test "unknown names in both lists are reported together, with no report" with scenarios {
  with_example(() => {
    write_file("old", "name\nBriza media\nBriza meda\n")
    write_file("new", "name\nPoa annua\n")
    stderr = "old:3: \"Briza meda\" isn't in the table\nnew:2: \"Poa annua\" isn't in the table\n"
    expect run_command("old new table") == CommandResult { exit_code: 1, stderr }
  })
}

test "a mistake in the table is reported by its line" with scenarios {
  with_example(() => {
    write_file("table", "name,relation,target\nPoa,group,Poacae\n")
    expect run_command("old new table")
      == CommandResult { exit_code: 1, stderr: "table:2: no row says what \"Poacae\" is\n" }
  })
}

test "a file that can't be read, or a wrong command line, exits with 2" with scenarios {
  with_example(() => {
    expect run_command("old x table")
      == CommandResult { exit_code: 2, stderr: "resurvey: \"x\": no such file or folder\n" }
    expect run_command("old new").exit_code == 2

    latin_1: List<u8> = ['n', 0xe9]
    write_file("new", latin_1)
    expect run_command("old new table").exit_code == 2
  })
}

// Changes one byte of a file, or cuts the file short there.
test "damaged input gets a report or a refusal" (which: u8, position: u16, byte: u8?)
    with scenarios {
  (name, contents) = [("old", old_list), ("new", new_list), ("table", names_table)][which % 3]
  var damaged = copy contents
  at = Int(position) % damaged.size
  if byte is some(replacement) { damaged[at] = replacement } else { damaged.truncate(at) }
  with_example(() => {
    write_file(name, damaged)
    ran = run_command("old new table")
    expect ran.exit_code
      == if damaged.utf8() is none { 2 } else if ran.stdout == "" { 1 } else { 0 }
    expect (ran.stderr == "") == (ran.exit_code == 0)
  })
}
