// An old name that was split stays ambiguous unless the supplied data settles it.
import server/scenarios { CommandResult }
import ./running { expect_run }

const rubus_table = """
  name,relation,target
  Rubus ulmifolius,species,
  Rubus plicatus,species,
  Rubus sect. Corylifolii,group,
  Rubus fruticosus,split,Rubus ulmifolius
  Rubus fruticosus,split,Rubus plicatus
  Rubus fruticosus,split,Rubus sect. Corylifolii
  """

test "a species that was split into species and a group isn't counted as one" with scenarios {
  before = "name\nRubus fruticosus\n"
  after = "name\nRubus ulmifolius\nRubus plicatus\n"
  stderr =
    `old:2: "Rubus fruticosus" was split into parts that include a group, so it could be any `
      + `number of species: list species as its parts in the table, or write "Rubus fruticosus indet." `
      + "to count it as one\n"
  expect_run(before, after, rubus_table, CommandResult { exit_code: 1, stderr })
}

test "a name that was split into a group is one species if indet. follows it" with scenarios {
  before = "name,notes\nRubus fruticosus indet.,\"one bush,\nby the gate\"\n"
  after = "name\nRubus ulmifolius\nRubus plicatus\n"
  stdout = """
    Species lost               0 to 1
    Species gained             1 to 2
    Species that survived      0 to 1
    Species in the old survey  exactly 1  (1 record)
    Species in the new survey  exactly 2  (2 records)

    Certain survivors: none

    Old records with no possible counterpart: none

    New records with no possible counterpart: none

    Apparent losses that naming alone could explain (1)
      Rubus fruticosus indet. (split)  could be  Rubus ulmifolius, Rubus plicatus

    Apparent gains that naming alone could explain (2)
      Rubus ulmifolius  could be  Rubus fruticosus indet. (split)
      Rubus plicatus    could be  Rubus fruticosus indet. (split)

    What the ambiguous records could mean (1)
      old  Rubus fruticosus indet. (split)  one of  Rubus plicatus, Rubus ulmifolius, an unlisted species

    """
  expect_run(before, after, rubus_table, CommandResult { stdout })
}

test "senses and subspecies leave a split open in either list" with scenarios {
  before = """
    name
    Festuca filiformis
    Galium mollugo s.str.
    Poa humilis
    """
  after = """
    name
    Festuca ovina L. AGG.
    Galium mollugo s.str.
    Poa pratensis subsp. irrigata
    """
  names = """
    name,relation,target
    Festuca ovina,species,
    Festuca filiformis,species,
    Festuca ovina,split,Festuca filiformis
    Galium mollugo,species,
    Galium album,species,
    Galium mollugo,split,Galium album
    Poa pratensis,species,
    Poa humilis,species,
    Poa pratensis,split,Poa humilis
    """
  stdout = """
    Species lost               0 to 3
    Species gained             0 to 3
    Species that survived      0 to 3
    Species in the old survey  3 to 4  (3 records)
    Species in the new survey  3 to 5  (3 records)

    Certain survivors: none

    Old records with no possible counterpart: none

    New records with no possible counterpart: none

    Apparent losses that naming alone could explain (2)
      Festuca filiformis  could be  Festuca ovina AGG.
      Poa humilis         could be  Poa pratensis subsp. irrigata

    Apparent gains that naming alone could explain (2)
      Festuca ovina AGG.             could be  Festuca filiformis
      Poa pratensis subsp. irrigata  could be  Poa humilis

    Names in both lists that may not be the same species (1)
      Galium mollugo s.str.  could be  Galium mollugo s.str.

    What the ambiguous records could mean (3)
      old  Galium mollugo s.str.          one or more of  Galium album, Galium mollugo
      new  Festuca ovina AGG.             one or more of  Festuca filiformis, Festuca ovina
      new  Poa pratensis subsp. irrigata  one or more of  Poa humilis, Poa pratensis

    """
  expect_run(before, after, names, CommandResult { stdout }, "--field-names")
}

test "an aggregate that the table says nothing about is refused" with scenarios {
  before = "name\nLeucanthemum vulgare\n"
  after = "name\nLeucanthemum vulgare agg.\n"
  names = "name,relation,target\nLeucanthemum vulgare,species,\n"
  stderr = `new:2: "Leucanthemum vulgare agg." could be more than "Leucanthemum vulgare", but `
    + "the table doesn't say what else: give it rows of its own\n"
  expect_run(before, after, names, CommandResult { exit_code: 1, stderr }, "--field-names")
}

test "absent and complete rows settle a split and a broad record" with scenarios {
  before = """
    name
    Festuca ovina
    Briza sp.
    Rhinanthus minor
    Rhinanthus stenophyllus
    """
  after = """
    name
    Festuca filiformis
    Briza media
    Rhinanthus minor
    """
  names = """
    name,relation,target
    Festuca ovina,species,
    Festuca filiformis,species,
    Festuca ovina,split,Festuca filiformis
    Festuca ovina,absent,
    Briza,group,
    Briza,complete,
    Briza media,species,
    Rhinanthus minor,species,
    Rhinanthus stenophyllus,merged,Rhinanthus minor
    """
  stdout = """
    Species lost               exactly 0
    Species gained             exactly 0
    Species that survived      exactly 3
    Species in the old survey  exactly 3  (4 records)
    Species in the new survey  exactly 3  (3 records)

    Certain survivors (3)
      Briza media
      Festuca filiformis
      Rhinanthus minor

    Old records with no possible counterpart: none

    New records with no possible counterpart: none

    Apparent losses that naming alone could explain (3)
      Festuca ovina (split)             is  Festuca filiformis
      Briza sp.                         is  Briza media
      Rhinanthus stenophyllus (merged)  is  Rhinanthus minor

    Apparent gains that naming alone could explain (2)
      Festuca filiformis  is  Festuca ovina (split)
      Briza media         is  Briza sp.

    """
  expect_run(before, after, names, CommandResult { stdout })
}

test "a split with only one part is refused" with scenarios {
  before = "name\nFestuca tenuifolia\n"
  after = "name\nFestuca filiformis\n"
  names = """
    name,relation,target
    Festuca filiformis,species,
    Festuca tenuifolia,split,Festuca filiformis
    """
  stderr = `table:3: "Festuca tenuifolia" is split into only one part: add a row for each of the `
    + "others\n"
  expect_run(before, after, names, CommandResult { exit_code: 1, stderr })
}
