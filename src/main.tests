// The command line, the output and the exit codes, tried on the example with the real main. Each
// rule's worked cases are in rules/, and the runs on drawn input are in drawn_runs.tests.
import server/scenarios { CommandResult, run_command, write_file }
import ./rules/running { expect_run }

const old_list: [u8] = embed "../example/1976.csv"
const new_list: [u8] = embed "../example/2026.csv"
const names_table: [u8] = embed "../example/names.csv"
const example_report: [u8] = embed "../example/report.txt"

fn with_example(scene: fn()) {
  scenarios.run(main, autostart: false, () => {
    write_file("old", old_list)
    write_file("new", new_list)
    write_file("table", names_table)
    scene()
  })
}

test "the example meadow" with scenarios {
  with_example(() => {
    expect run_command("old new table") == CommandResult { stdout: example_report.utf8_lossy() }
  })
}

test "--csv has a row for each record" with scenarios {
  with_example(() => {
    write_file("old", "name\nCarex glauca\nCarex sp.\nFestuca ovina\nOrchis morio\n")
    write_file("new", "name\nCarex flacca\nCarex hirta\nFestuca filiformis\n")
    stdout = """
      list,line,name,verdict,could mean,counterparts,accounted for by
      old,2,Carex glauca,survivor,Carex flacca,Carex flacca,
      "old","3","Carex sp.","accounted for","Carex flacca; Carex hirta; an unlisted species","Carex flacca; Carex hirta","Carex glauca"
      "old","4","Festuca ovina","possible match","Festuca filiformis; Festuca ovina","Festuca filiformis",""
      old,5,Orchis morio,no counterpart,Anacamptis morio,,
      "new","2","Carex flacca","survivor","Carex flacca","Carex glauca; Carex sp.",""
      new,3,Carex hirta,outmatched,Carex hirta,Carex sp.,
      new,4,Festuca filiformis,possible match,Festuca filiformis,Festuca ovina,

      """
    expect run_command("old new table --csv") == CommandResult { stdout }
  })
}

test "unknown names in both lists are reported together, with no report" with scenarios {
  with_example(() => {
    write_file("old", "name\nBriza media\nBriza meda\n")
    write_file("new", "name\nPoa annua\n")
    stderr = "old:3: \"Briza meda\" isn't in the table\nnew:2: \"Poa annua\" isn't in the table\n"
    expect run_command("old new table") == CommandResult { exit_code: 1, stderr }
  })
}

test "a mistake in the table is reported by its line" with scenarios {
  with_example(() => {
    write_file("table", "name,relation,target\nPoa,group,Poacae\n")
    expect run_command("old new table")
      == CommandResult { exit_code: 1, stderr: "table:2: no row says what \"Poacae\" is\n" }
  })
}

test "a file that can't be read, or a wrong command line, exits with 2" with scenarios {
  with_example(() => {
    expect run_command("old x table")
      == CommandResult { exit_code: 2, stderr: "resurvey: \"x\": no such file or folder\n" }
    expect run_command("old new").exit_code == 2

    latin_1: List<u8> = ['n', 0xe9]
    write_file("new", latin_1)
    expect run_command("old new table").exit_code == 2
  })
}

// Changes one byte of a file, or cuts the file short there.
test "damaged input gets a report or a refusal" (which: u8, position: u16, byte: u8?)
    with scenarios {
  (name, contents) = [("old", old_list), ("new", new_list), ("table", names_table)][which % 3]
  var damaged = copy contents
  at = Int(position) % damaged.size
  if byte is some(replacement) { damaged[at] = replacement } else { damaged.truncate(at) }
  with_example(() => {
    write_file(name, damaged)
    ran = run_command("old new table")
    expect ran.exit_code
      == if damaged.utf8() is none { 2 } else if ran.stdout == "" { 1 } else { 0 }
    expect (ran.stderr == "") == (ran.exit_code == 0)
  })
}

// ## Names as surveyors write them

test "an authority isn't dropped from a name that was reused" with scenarios {
  before = "name\nOrchis latifolia L.\n"
  after = "name\nDactylorhiza majalis\n"
  names = """
    name,relation,target
    Dactylorhiza incarnata,species,
    Dactylorhiza majalis,species,
    Orchis latifolia,synonym,Dactylorhiza incarnata
    Orchis latifolia auct.,synonym,Dactylorhiza majalis
    """
  stderr = `old:2: "Orchis latifolia L." has a name that was reused, since the table also has it `
    + `with an authority or "auct.": write it just as the table does`
    + "\n"
  expect_run(before, after, names, CommandResult { exit_code: 1, stderr }, "--field-names")
}

test "a note after the table's authority doesn't hide a reused name" with scenarios {
  before = "name\nJuncus sylvaticus Reichard\n"
  after = "name\nJuncus acutiflorus\n"
  names = """
    name,relation,target
    Luzula sylvatica,species,
    Juncus acutiflorus,species,
    Juncus sylvaticus,synonym,Luzula sylvatica
    Juncus sylvaticus Reichard nom. illeg.,synonym,Juncus acutiflorus
    """
  stderr = `old:2: "Juncus sylvaticus Reichard" has a name that was reused, since the table also `
    + `has it with an authority or "auct.": write it just as the table does`
    + "\n"
  expect_run(before, after, names, CommandResult { exit_code: 1, stderr }, "--field-names")
}

test "a second name isn't dropped as part of an authority" with scenarios {
  before = "name\nCarex flacca Schreb. or Carex panicea L.\n"
  after = "name\nCarex flacca\n"
  names = """
    name,relation,target
    Carex,group,
    Carex flacca,species,
    Carex hirta,species,
    Carex nigra,species,
    Carex panicea,species,
    """
  stderr = "old:2: \"Carex flacca Schreb. or Carex panicea L.\" isn't in the table\n"
  expect_run(before, after, names, CommandResult { exit_code: 1, stderr }, "--field-names")
}

test "a subspecies isn't dropped with the authority that it touches" with scenarios {
  before = "name\nPoa pratensis L.subsp.angustifolia\n"
  after = "name\nPoa angustifolia\n"
  names = """
    name,relation,target
    Poa,group,
    Poa pratensis,species,
    Poa angustifolia,species,
    Poa pratensis subsp. angustifolia,synonym,Poa angustifolia
    """
  stderr = "old:2: \"Poa pratensis L.subsp.angustifolia\" isn't in the table\n"
  expect_run(before, after, names, CommandResult { exit_code: 1, stderr }, "--field-names")
}

test "a hybrid's other parent isn't dropped as an authority" with scenarios {
  before = "name\nSalix caprea\n"
  after = "name\nSalix caprea X Cinerea\n"
  names = """
    name,relation,target
    Salix,group,
    Salix caprea,species,
    Salix cinerea,species,
    """
  stderr = "new:2: \"Salix caprea X Cinerea\" isn't in the table\n"
  expect_run(before, after, names, CommandResult { exit_code: 1, stderr }, "--field-names")
}

test "authorities are dropped, and a subspecies is read by its row or its species" with scenarios {
  before = """
    name
    Briza media L.
    Briza media
    Orchis morio L.
    Festuca rubra L. ssp. commutata Gaudin
    Poa annua var. reptans Hausskn.
    """
  after = """
    name
    Briza media
    "Anacamptis morio (L.) R.M.Bateman, Pridgeon & M.W.Chase"
    Festuca nigrescens Lam.
    Taraxacum officinale F.H.Wigg. agg.
    """
  names = """
    name,relation,target
    Briza media,species,
    Anacamptis morio,species,
    Orchis morio,synonym,Anacamptis morio
    Festuca rubra,species,
    Festuca nigrescens,species,
    Festuca rubra subsp. commutata,synonym,Festuca nigrescens
    Poa annua,species,
    Taraxacum officinale agg.,group,
    """
  stdout = """
    Species lost               exactly 1
    Species gained             exactly 1
    Species that survived      exactly 3
    Species in the old survey  exactly 4  (4 records)
    Species in the new survey  exactly 4  (4 records)

    Certain survivors (3)
      Anacamptis morio
      Briza media
      Festuca nigrescens

    Old records with no possible counterpart (1)
      Poa annua var. reptans  now Poa annua

    New records with no possible counterpart (1)
      Taraxacum officinale agg.

    Apparent losses that naming alone could explain (2)
      Orchis morio (synonym)        is  Anacamptis morio
      Festuca rubra ssp. commutata  is  Festuca nigrescens

    Apparent gains that naming alone could explain (2)
      Anacamptis morio    is  Orchis morio (synonym)
      Festuca nigrescens  is  Festuca rubra ssp. commutata

    What the ambiguous records could mean (1)
      new  Taraxacum officinale agg.  one of  an unlisted species

    """
  expect_run(before, after, names, CommandResult { stdout }, "--field-names")
}

test "a variety isn't read as its species if the table has it as a subspecies" with scenarios {
  before = "name\nPoa pratensis var. angustifolia\n"
  after = "name\nPoa angustifolia\n"
  names = """
    name,relation,target
    Poa,group,
    Poa pratensis,species,
    Poa angustifolia,species,
    Poa pratensis subsp. angustifolia,synonym,Poa angustifolia
    """
  stderr = nearly_listed("Poa pratensis var. angustifolia", "Poa pratensis subsp. angustifolia")
  expect_run(before, after, names, CommandResult { exit_code: 1, stderr }, "--field-names")
}

test "nor is a subspecies whose row has authorities" with scenarios {
  before = "name\nPoa pratensis subsp. angustifolia\n"
  after = "name\nPoa angustifolia\n"
  names = """
    name,relation,target
    Poa,group,
    Poa pratensis,species,
    Poa angustifolia,species,
    Poa pratensis L. subsp. angustifolia (L.) Gaudin,synonym,Poa angustifolia
    """
  stderr = nearly_listed(
    "Poa pratensis subsp. angustifolia",
    "Poa pratensis L. subsp. angustifolia (L.) Gaudin",
  )
  expect_run(before, after, names, CommandResult { exit_code: 1, stderr }, "--field-names")
}

fn nearly_listed(name: Str, row: Str) -> Text {
  "old:2: \"{name}\" could be the table's \"{row}\", which may be another species: "
    + "write it just as the table does, or give it a row of its own if the epithet was reused\n"
}

test "a hybrid sign hides neither the epithet nor the genus" with scenarios {
  before = """
    name
    Salix × Smithiana Willd.
    Festulolium sp.
    × Festulolium loliaceum
    Poa annua var. reptans
    Poa pratensis L.
    Astragalus iselyi S.L.Welsh
    """
  after = """
    name
    Salix × smithiana
    Poa annua
    Poa pratensis
    Astragalus iselyi
    """
  names = """
    name,relation,target
    Poa,group,
    Poa pratensis,species,
    Poa angustifolia,species,
    Poa pratensis L. subsp. angustifolia (L.) Gaudin,synonym,Poa angustifolia
    Poa annua,species,
    Poa annua subsp. reptans Hausskn.,merged,Poa annua
    Astragalus iselyi,species,
    Salix × smithiana,species,
    Festulolium,group,
    × Festulolium loliaceum,species,
    """
  stdout = """
    Species lost               exactly 1
    Species gained             exactly 0
    Species that survived      exactly 4
    Species in the old survey  exactly 5  (6 records)
    Species in the new survey  exactly 4  (4 records)

    Certain survivors (4)
      Astragalus iselyi
      Poa annua
      Poa pratensis
      Salix × smithiana

    Old records with no possible counterpart (2)
      Festulolium sp.
      × Festulolium loliaceum

    New records with no possible counterpart: none

    Apparent losses that naming alone could explain (1)
      Poa annua var. reptans  is  Poa annua

    Apparent gains that naming alone could explain (1)
      Poa annua  is  Poa annua var. reptans

    Broad records that add no species (1)
      old  Festulolium sp.  is accounted for by  × Festulolium loliaceum

    What the ambiguous records could mean (1)
      old  Festulolium sp.  one of  × Festulolium loliaceum, an unlisted species

    """
  expect_run(before, after, names, CommandResult { stdout }, "--field-names")
}
