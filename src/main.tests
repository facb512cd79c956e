// The command line, the output and the exit codes, tried on the example with the real main. Each
// rule's worked cases are in rules/, and the runs on drawn input are in drawn_runs.tests.
import server/scenarios { CommandResult, run_command, write_file }
import ./rules/running { expect_run }

const old_list: [u8] = embed "../example/1976.csv"
const new_list: [u8] = embed "../example/2026.csv"
const names_table: [u8] = embed "../example/names.csv"
const example_report: [u8] = embed "../example/report.txt"

fn with_example(scene: fn()) {
  scenarios.run(main, autostart: false, () => {
    write_file("old", old_list)
    write_file("new", new_list)
    write_file("table", names_table)
    scene()
  })
}

test "the example meadow" with scenarios {
  with_example(() => {
    expect run_command("old new table") == CommandResult { stdout: example_report.utf8_lossy() }
  })
}

test "--csv has a row for each record" with scenarios {
  with_example(() => {
    write_file("old", "name\nCarex glauca\nCarex sp.\nFestuca ovina\nOrchis morio\n")
    write_file("new", "name\nCarex flacca\nCarex hirta\nFestuca filiformis\n")
    stdout = """
      list,line,name,verdict,could mean,counterparts,accounted for by
      old,2,Carex glauca,survivor,Carex flacca,Carex flacca,
      "old","3","Carex sp.","accounted for","Carex flacca; Carex hirta; an unlisted species","Carex flacca; Carex hirta","Carex glauca"
      "old","4","Festuca ovina","possible match","Festuca filiformis; Festuca ovina","Festuca filiformis",""
      old,5,Orchis morio,no counterpart,Anacamptis morio,,
      "new","2","Carex flacca","survivor","Carex flacca","Carex glauca; Carex sp.",""
      new,3,Carex hirta,outmatched,Carex hirta,Carex sp.,
      new,4,Festuca filiformis,possible match,Festuca filiformis,Festuca ovina,

      """
    expect run_command("old new table --csv") == CommandResult { stdout }
  })
}

test "unknown names in both lists are reported together, with no report" with scenarios {
  with_example(() => {
    write_file("old", "name\nBriza media\nBriza meda\n")
    write_file("new", "name\nPoa annua\n")
    stderr = "old:3: \"Briza meda\" isn't in the table\nnew:2: \"Poa annua\" isn't in the table\n"
    expect run_command("old new table") == CommandResult { exit_code: 1, stderr }
  })
}

test "a mistake in the table is reported by its line" with scenarios {
  with_example(() => {
    write_file("table", "name,relation,target\nPoa,group,Poacae\n")
    expect run_command("old new table")
      == CommandResult { exit_code: 1, stderr: "table:2: no row says what \"Poacae\" is\n" }
  })
}

test "a file that can't be read, or a wrong command line, exits with 2" with scenarios {
  with_example(() => {
    expect run_command("old x table")
      == CommandResult { exit_code: 2, stderr: "resurvey: \"x\": no such file or folder\n" }
    expect run_command("old new").exit_code == 2

    latin_1: List<u8> = ['n', 0xe9]
    write_file("new", latin_1)
    expect run_command("old new table").exit_code == 2
  })
}

// Changes one byte of a file, or cuts the file short there.
test "damaged input gets a report or a refusal" (which: u8, position: u16, byte: u8?)
    with scenarios {
  (name, contents) = [("old", old_list), ("new", new_list), ("table", names_table)][which % 3]
  var damaged = copy contents
  at = Int(position) % damaged.size
  if byte is some(replacement) { damaged[at] = replacement } else { damaged.truncate(at) }
  with_example(() => {
    write_file(name, damaged)
    ran = run_command("old new table")
    expect ran.exit_code
      == if damaged.utf8() is none { 2 } else if ran.stdout == "" { 1 } else { 0 }
    expect (ran.stderr == "") == (ran.exit_code == 0)
  })
}

test "a species that was split into species and a group isn't counted as one" with scenarios {
  before = "name\nRubus fruticosus\n"
  after = "name\nRubus ulmifolius\nRubus plicatus\n"
  names = """
    name,relation,target
    Rubus ulmifolius,species,
    Rubus plicatus,species,
    Rubus sect. Corylifolii,group,
    Rubus fruticosus,split,Rubus ulmifolius
    Rubus fruticosus,split,Rubus plicatus
    Rubus fruticosus,split,Rubus sect. Corylifolii
    """
  stderr =
    `old:2: "Rubus fruticosus" was split into parts that include a group, so it could be any `
      + `number of species: list species as its parts in the table, or write "Rubus fruticosus indet." `
      + "to count it as one\n"
  expect_run(before, after, names, CommandResult { exit_code: 1, stderr })
}

test "with indet. after it, such a name is one species" with scenarios {
  before = "name,notes\nRubus fruticosus indet.,\"one bush,\nby the gate\"\n"
  after = "name\nRubus ulmifolius\nRubus plicatus\n"
  names = """
    name,relation,target
    Rubus ulmifolius,species,
    Rubus plicatus,species,
    Rubus sect. Corylifolii,group,
    Rubus fruticosus,split,Rubus ulmifolius
    Rubus fruticosus,split,Rubus plicatus
    Rubus fruticosus,split,Rubus sect. Corylifolii
    """
  stdout = """
    Species lost               0 to 1
    Species gained             1 to 2
    Species that survived      0 to 1
    Species in the old survey  exactly 1  (1 record)
    Species in the new survey  exactly 2  (2 records)

    Certain survivors: none

    Old records with no possible counterpart: none

    New records with no possible counterpart: none

    Apparent losses that naming alone could explain (1)
      Rubus fruticosus indet. (split)  could be  Rubus ulmifolius, Rubus plicatus

    Apparent gains that naming alone could explain (2)
      Rubus ulmifolius  could be  Rubus fruticosus indet. (split)
      Rubus plicatus    could be  Rubus fruticosus indet. (split)

    What the ambiguous records could mean (1)
      old  Rubus fruticosus indet. (split)  one of  Rubus plicatus, Rubus ulmifolius, an unlisted species

    """
  expect_run(before, after, names, CommandResult { stdout })
}

test "ditto marks don't swallow a row" with scenarios {
  before = "name,habitat\nBriza media,bank\nCarex flacca,\"\nCarex hirta,\"\nPoa annua,path\n"
  after = "name\nBriza media\nCarex flacca\nCarex hirta\nPoa annua\n"
  names = """
    name,relation,target
    Briza media,species,
    Carex flacca,species,
    Carex hirta,species,
    Poa annua,species,
    """
  stderr = "old:3: a quote opens a cell that runs on into the next line, and may be a ditto mark: "
    + "write out what it stands for, or start the cell with a word\n"
  expect_run(before, after, names, CommandResult { exit_code: 1, stderr })
}

test "a missing pair of quotes doesn't make a certain survivor" with scenarios {
  before = "name;could be;notes\nCarex sp.;Carex flacca; Carex hirta\n"
  after = "name\nCarex flacca\n"
  names = """
    name,relation,target
    Carex,group,
    Carex flacca,species,
    Carex hirta,species,
    """
  stderr =
    `old:2: "Carex sp." has "Carex hirta" in the cell after "could be": if it could be that too, `
      + "the names need quotes around them, and if that's a note, reword it\n"
  expect_run(before, after, names, CommandResult { exit_code: 1, stderr })
}

// ## Names as surveyors write them

test "an authority isn't dropped from a name that was reused" with scenarios {
  before = "name\nOrchis latifolia L.\n"
  after = "name\nDactylorhiza majalis\n"
  names = """
    name,relation,target
    Dactylorhiza incarnata,species,
    Dactylorhiza majalis,species,
    Orchis latifolia,synonym,Dactylorhiza incarnata
    Orchis latifolia auct.,synonym,Dactylorhiza majalis
    """
  stderr = `old:2: "Orchis latifolia L." has a name that was reused, since the table also has it `
    + `with an authority or "auct.": write it just as the table does`
    + "\n"
  expect_run(before, after, names, CommandResult { exit_code: 1, stderr }, "--field-names")
}

test "a note after the table's authority doesn't hide a reused name" with scenarios {
  before = "name\nJuncus sylvaticus Reichard\n"
  after = "name\nJuncus acutiflorus\n"
  names = """
    name,relation,target
    Luzula sylvatica,species,
    Juncus acutiflorus,species,
    Juncus sylvaticus,synonym,Luzula sylvatica
    Juncus sylvaticus Reichard nom. illeg.,synonym,Juncus acutiflorus
    """
  stderr = `old:2: "Juncus sylvaticus Reichard" has a name that was reused, since the table also `
    + `has it with an authority or "auct.": write it just as the table does`
    + "\n"
  expect_run(before, after, names, CommandResult { exit_code: 1, stderr }, "--field-names")
}

test "a second name isn't dropped as part of an authority" with scenarios {
  before = "name\nCarex flacca Schreb. or Carex panicea L.\n"
  after = "name\nCarex flacca\n"
  names = """
    name,relation,target
    Carex,group,
    Carex flacca,species,
    Carex hirta,species,
    Carex nigra,species,
    Carex panicea,species,
    """
  stderr = "old:2: \"Carex flacca Schreb. or Carex panicea L.\" isn't in the table\n"
  expect_run(before, after, names, CommandResult { exit_code: 1, stderr }, "--field-names")
}

test "a subspecies isn't dropped with the authority that it touches" with scenarios {
  before = "name\nPoa pratensis L.subsp.angustifolia\n"
  after = "name\nPoa angustifolia\n"
  names = """
    name,relation,target
    Poa,group,
    Poa pratensis,species,
    Poa angustifolia,species,
    Poa pratensis subsp. angustifolia,synonym,Poa angustifolia
    """
  stderr = "old:2: \"Poa pratensis L.subsp.angustifolia\" isn't in the table\n"
  expect_run(before, after, names, CommandResult { exit_code: 1, stderr }, "--field-names")
}

test "a hybrid's other parent isn't dropped as an authority" with scenarios {
  before = "name\nSalix caprea\n"
  after = "name\nSalix caprea X Cinerea\n"
  names = """
    name,relation,target
    Salix,group,
    Salix caprea,species,
    Salix cinerea,species,
    """
  stderr = "new:2: \"Salix caprea X Cinerea\" isn't in the table\n"
  expect_run(before, after, names, CommandResult { exit_code: 1, stderr }, "--field-names")
}

test "an aggregate that the table says nothing about is refused" with scenarios {
  before = "name\nLeucanthemum vulgare\n"
  after = "name\nLeucanthemum vulgare agg.\n"
  names = "name,relation,target\nLeucanthemum vulgare,species,\n"
  stderr = `new:2: "Leucanthemum vulgare agg." could be more than "Leucanthemum vulgare", but `
    + "the table doesn't say what else: give it rows of its own\n"
  expect_run(before, after, names, CommandResult { exit_code: 1, stderr }, "--field-names")
}

test "authorities are dropped, and a subspecies is read by its row or its species" with scenarios {
  before = """
    name
    Briza media L.
    Briza media
    Orchis morio L.
    Festuca rubra L. ssp. commutata Gaudin
    Poa annua var. reptans Hausskn.
    """
  after = """
    name
    Briza media
    "Anacamptis morio (L.) R.M.Bateman, Pridgeon & M.W.Chase"
    Festuca nigrescens Lam.
    Taraxacum officinale F.H.Wigg. agg.
    """
  names = """
    name,relation,target
    Briza media,species,
    Anacamptis morio,species,
    Orchis morio,synonym,Anacamptis morio
    Festuca rubra,species,
    Festuca nigrescens,species,
    Festuca rubra subsp. commutata,synonym,Festuca nigrescens
    Poa annua,species,
    Taraxacum officinale agg.,group,
    """
  stdout = """
    Species lost               exactly 1
    Species gained             exactly 1
    Species that survived      exactly 3
    Species in the old survey  exactly 4  (4 records)
    Species in the new survey  exactly 4  (4 records)

    Certain survivors (3)
      Anacamptis morio
      Briza media
      Festuca nigrescens

    Old records with no possible counterpart (1)
      Poa annua var. reptans  now Poa annua

    New records with no possible counterpart (1)
      Taraxacum officinale agg.

    Apparent losses that naming alone could explain (2)
      Orchis morio (synonym)        is  Anacamptis morio
      Festuca rubra ssp. commutata  is  Festuca nigrescens

    Apparent gains that naming alone could explain (2)
      Anacamptis morio    is  Orchis morio (synonym)
      Festuca nigrescens  is  Festuca rubra ssp. commutata

    What the ambiguous records could mean (1)
      new  Taraxacum officinale agg.  one of  an unlisted species

    """
  expect_run(before, after, names, CommandResult { stdout }, "--field-names")
}

test "a variety isn't read as its species if the table has it as a subspecies" with scenarios {
  before = "name\nPoa pratensis var. angustifolia\n"
  after = "name\nPoa angustifolia\n"
  names = """
    name,relation,target
    Poa,group,
    Poa pratensis,species,
    Poa angustifolia,species,
    Poa pratensis subsp. angustifolia,synonym,Poa angustifolia
    """
  stderr = nearly_listed("Poa pratensis var. angustifolia", "Poa pratensis subsp. angustifolia")
  expect_run(before, after, names, CommandResult { exit_code: 1, stderr }, "--field-names")
}

test "nor is a subspecies whose row has authorities" with scenarios {
  before = "name\nPoa pratensis subsp. angustifolia\n"
  after = "name\nPoa angustifolia\n"
  names = """
    name,relation,target
    Poa,group,
    Poa pratensis,species,
    Poa angustifolia,species,
    Poa pratensis L. subsp. angustifolia (L.) Gaudin,synonym,Poa angustifolia
    """
  stderr = nearly_listed(
    "Poa pratensis subsp. angustifolia",
    "Poa pratensis L. subsp. angustifolia (L.) Gaudin",
  )
  expect_run(before, after, names, CommandResult { exit_code: 1, stderr }, "--field-names")
}

fn nearly_listed(name: Str, row: Str) -> Text {
  "old:2: \"{name}\" could be the table's \"{row}\", which may be another species: "
    + "write it just as the table does, or give it a row of its own if the epithet was reused\n"
}

test "senses and subspecies leave a split open in either list" with scenarios {
  before = """
    name
    Festuca filiformis
    Galium mollugo s.str.
    Poa humilis
    """
  after = """
    name
    Festuca ovina L. AGG.
    Galium mollugo s.str.
    Poa pratensis subsp. irrigata
    """
  names = """
    name,relation,target
    Festuca ovina,species,
    Festuca filiformis,species,
    Festuca ovina,split,Festuca filiformis
    Galium mollugo,species,
    Galium album,species,
    Galium mollugo,split,Galium album
    Poa pratensis,species,
    Poa humilis,species,
    Poa pratensis,split,Poa humilis
    """
  stdout = """
    Species lost               0 to 3
    Species gained             0 to 3
    Species that survived      0 to 3
    Species in the old survey  3 to 4  (3 records)
    Species in the new survey  3 to 5  (3 records)

    Certain survivors: none

    Old records with no possible counterpart: none

    New records with no possible counterpart: none

    Apparent losses that naming alone could explain (2)
      Festuca filiformis  could be  Festuca ovina AGG.
      Poa humilis         could be  Poa pratensis subsp. irrigata

    Apparent gains that naming alone could explain (2)
      Festuca ovina AGG.             could be  Festuca filiformis
      Poa pratensis subsp. irrigata  could be  Poa humilis

    Names in both lists that may not be the same species (1)
      Galium mollugo s.str.  could be  Galium mollugo s.str.

    What the ambiguous records could mean (3)
      old  Galium mollugo s.str.          one or more of  Galium album, Galium mollugo
      new  Festuca ovina AGG.             one or more of  Festuca filiformis, Festuca ovina
      new  Poa pratensis subsp. irrigata  one or more of  Poa humilis, Poa pratensis

    """
  expect_run(before, after, names, CommandResult { stdout }, "--field-names")
}

test "beside a member of its genus, a doubt may or may not be a second species" with scenarios {
  before = """
    name
    Carex nigra
    Carex cf. panicea
    """
  after = """
    name
    Carex nigra
    Carex panicea
    Carex hirta
    """
  names = """
    name,relation,target
    Carex,group,
    Carex flacca,species,
    Carex hirta,species,
    Carex nigra,species,
    Carex panicea,species,
    """
  stdout = """
    Species lost               exactly 0
    Species gained             1 to 2
    Species that survived      1 to 2
    Species in the old survey  1 to 2     (2 records)
    Species in the new survey  exactly 3  (3 records)

    Certain survivors (1)
      Carex nigra

    Old records with no possible counterpart: none

    New records with no possible counterpart: none

    Apparent losses that naming alone could explain: none

    Apparent gains that naming alone could explain (1)
      Carex panicea  could be  Carex cf. panicea

    Counted as changes, since only those broad records could match them (1)
      new  Carex hirta  could only match  Carex cf. panicea

    What the ambiguous records could mean (1)
      old  Carex cf. panicea  one of  Carex flacca, Carex hirta, Carex nigra, Carex panicea, an unlisted species

    Doubtful records (1)
      old  Carex cf. panicea  could be  Carex nigra, Carex panicea, Carex hirta

    """
  expect_run(before, after, names, CommandResult { stdout }, "--field-names")
}

test "each doubt is read independently, and can account for its genus" with scenarios {
  before = """
    name
    cf. Carex flacca Schreb.
    Carex panicea?
    Carex sp.
    """
  after = """
    name
    Carex flacca
    Carex panicea
    """
  names = """
    name,relation,target
    Carex,group,
    Carex flacca,species,
    Carex hirta,species,
    Carex nigra,species,
    Carex panicea,species,
    """
  stdout = """
    Species lost               0 to 1
    Species gained             0 to 2
    Species that survived      0 to 2
    Species in the old survey  1 to 2     (3 records)
    Species in the new survey  exactly 2  (2 records)

    Certain survivors: none

    Old records with no possible counterpart: none

    New records with no possible counterpart: none

    Apparent losses that naming alone could explain: none

    Apparent gains that naming alone could explain (2)
      Carex flacca   could be  cf. Carex flacca, Carex panicea?, Carex sp.
      Carex panicea  could be  cf. Carex flacca, Carex panicea?, Carex sp.

    Broad records that add no species (1)
      old  Carex sp.  is accounted for by  cf. Carex flacca

    What the ambiguous records could mean (3)
      old  cf. Carex flacca  one of  Carex flacca, Carex hirta, Carex nigra, Carex panicea, an unlisted species
      old  Carex panicea?    one of  Carex flacca, Carex hirta, Carex nigra, Carex panicea, an unlisted species
      old  Carex sp.         one of  Carex flacca, Carex hirta, Carex nigra, Carex panicea, an unlisted species

    Doubtful records (2)
      old  cf. Carex flacca  could be  Carex flacca, Carex panicea
      old  Carex panicea?    could be  Carex flacca, Carex panicea

    """
  expect_run(before, after, names, CommandResult { stdout }, "--field-names")
}

test "--csv has pairs and doubts, which could be can settle" with scenarios {
  before = """
    name,could be
    Agrostis tenuis/vinealis,
    Carex cf. flacca,Carex panicea
    Anacamptis morio,
    Briza media?,
    """
  after = """
    name
    Agrostis capillaris
    Carex panicea
    Orchis cf. morio
    """
  names = """
    name,relation,target
    Agrostis capillaris,species,
    Agrostis vinealis,species,
    Agrostis tenuis,synonym,Agrostis capillaris
    Carex,group,
    Carex flacca,species,
    Carex panicea,species,
    Orchis,group,
    Anacamptis morio,species,
    Orchis morio,synonym,Anacamptis morio
    Briza,group,
    Briza media,species,
    """
  stdout = """
    list,line,name,verdict,could mean,counterparts,accounted for by
    "old","2","Agrostis tenuis/vinealis","possible match","Agrostis capillaris; Agrostis vinealis","Agrostis capillaris",""
    old,3,Carex cf. flacca,survivor,Carex panicea,Carex panicea,
    old,4,Anacamptis morio,possible match,Anacamptis morio,Orchis cf. morio,
    "old","5","Briza media?","no counterpart","Briza media; an unlisted species","",""
    new,2,Agrostis capillaris,possible match,Agrostis capillaris,Agrostis tenuis/vinealis,
    new,3,Carex panicea,survivor,Carex panicea,Carex cf. flacca,
    "new","4","Orchis cf. morio","doubtful","Anacamptis morio; an unlisted species","Anacamptis morio",""

    """
  expect_run(before, after, names, CommandResult { stdout }, "--field-names --csv")
}

test "a hybrid sign hides neither the epithet nor the genus" with scenarios {
  before = """
    name
    Salix × Smithiana Willd.
    Festulolium sp.
    × Festulolium loliaceum
    Poa annua var. reptans
    Poa pratensis L.
    Astragalus iselyi S.L.Welsh
    """
  after = """
    name
    Salix × smithiana
    Poa annua
    Poa pratensis
    Astragalus iselyi
    """
  names = """
    name,relation,target
    Poa,group,
    Poa pratensis,species,
    Poa angustifolia,species,
    Poa pratensis L. subsp. angustifolia (L.) Gaudin,synonym,Poa angustifolia
    Poa annua,species,
    Poa annua subsp. reptans Hausskn.,merged,Poa annua
    Astragalus iselyi,species,
    Salix × smithiana,species,
    Festulolium,group,
    × Festulolium loliaceum,species,
    """
  stdout = """
    Species lost               exactly 1
    Species gained             exactly 0
    Species that survived      exactly 4
    Species in the old survey  exactly 5  (6 records)
    Species in the new survey  exactly 4  (4 records)

    Certain survivors (4)
      Astragalus iselyi
      Poa annua
      Poa pratensis
      Salix × smithiana

    Old records with no possible counterpart (2)
      Festulolium sp.
      × Festulolium loliaceum

    New records with no possible counterpart: none

    Apparent losses that naming alone could explain (1)
      Poa annua var. reptans  is  Poa annua

    Apparent gains that naming alone could explain (1)
      Poa annua  is  Poa annua var. reptans

    Broad records that add no species (1)
      old  Festulolium sp.  is accounted for by  × Festulolium loliaceum

    What the ambiguous records could mean (1)
      old  Festulolium sp.  one of  × Festulolium loliaceum, an unlisted species

    """
  expect_run(before, after, names, CommandResult { stdout }, "--field-names")
}
