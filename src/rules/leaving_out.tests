// A record that --leave-out covers is shown, but is never a loss, a gain or a survivor.
import server/scenarios { CommandResult }
import ./running { expect_run }

const moss_table = """
  name,relation,target
  Bryophyta,group,
  Sphagnum,group,Bryophyta
  Sphagnum palustre,species,
  Sphagnum fallax,species,
  Calliergonella cuspidata,species,Bryophyta
  Acrocladium cuspidatum,synonym,Calliergonella cuspidata
  Carex,group,
  Carex flacca,species,
  Carex nigra,species,
  Briza media,species,
  Anacamptis morio,species,
  Orchis morio,synonym,Anacamptis morio
  Picea abies,species,
  Picea excelsa,synonym,Picea abies
  """

const old_with_moss = "name\nBriza media\nAcrocladium cuspidatum\nOrchis morio\nCarex nigra\n"
const new_with_mosses = """
  name
  Sphagnum palustre
  Briza media
  Sphagnum sp.
  Anacamptis morio
  Carex flacca
  Bryophyta indet.
  """

test "a group that's left out isn't compared, and is shown last" with scenarios {
  stdout = """
    Species lost               exactly 1
    Species gained             exactly 1
    Species that survived      exactly 2
    Species in the old survey  exactly 3  (3 records)
    Species in the new survey  exactly 3  (3 records)

    Certain survivors (2)
      Anacamptis morio
      Briza media

    Old records with no possible counterpart (1)
      Carex nigra

    New records with no possible counterpart (1)
      Carex flacca

    Apparent losses that naming alone could explain (1)
      Orchis morio (synonym)  is  Anacamptis morio

    Apparent gains that naming alone could explain (1)
      Anacamptis morio  is  Orchis morio (synonym)

    Left out (4)
      old  Acrocladium cuspidatum (synonym)
      new  Sphagnum palustre
      new  Sphagnum sp.
      new  Bryophyta indet.

    """
  options = "--leave-out Bryophyta"
  expect_run(old_with_moss, new_with_mosses, moss_table, CommandResult { stdout }, options)
}

test "in --csv, a left-out record keeps its row" with scenarios {
  stdout = """
    list,line,name,verdict,could mean,counterparts,accounted for by
    old,2,Briza media,survivor,Briza media,Briza media,
    old,3,Acrocladium cuspidatum,left out,Calliergonella cuspidata,,
    old,4,Orchis morio,survivor,Anacamptis morio,Anacamptis morio,
    old,5,Carex nigra,no counterpart,Carex nigra,,
    new,2,Sphagnum palustre,left out,Sphagnum palustre,,
    new,3,Briza media,survivor,Briza media,Briza media,
    "new","4","Sphagnum sp.","left out","Sphagnum fallax; Sphagnum palustre; an unlisted species","",""
    new,5,Anacamptis morio,survivor,Anacamptis morio,Orchis morio,
    new,6,Carex flacca,no counterpart,Carex flacca,,
    "new","7","Bryophyta indet.","left out","Calliergonella cuspidata; Sphagnum fallax; Sphagnum palustre; an unlisted species","",""

    """
  options = "--leave-out Bryophyta --csv"
  expect_run(old_with_moss, new_with_mosses, moss_table, CommandResult { stdout }, options)
}

test "--leave-out takes several names, in any case, and a synonym" with scenarios {
  before = "name\nPicea excelsa\nBriza media\nCarex sp.\n"
  after = """
    name
    Briza media
    Carex nigra
    Sphagnum fallax
    Picea abies
    Calliergonella cuspidata
    """
  stdout = """
    Species lost               0 to 1
    Species gained             1 to 2
    Species that survived      1 to 2
    Species in the old survey  exactly 2  (2 records)
    Species in the new survey  exactly 3  (3 records)

    Certain survivors (1)
      Briza media

    Old records with no possible counterpart: none

    New records with no possible counterpart (1)
      Calliergonella cuspidata

    Apparent losses that naming alone could explain (1)
      Carex sp.  could be  Carex nigra

    Apparent gains that naming alone could explain (1)
      Carex nigra  could be  Carex sp.

    What the ambiguous records could mean (1)
      old  Carex sp.  one of  Carex flacca, Carex nigra, an unlisted species

    Left out (3)
      old  Picea excelsa (synonym)
      new  Sphagnum fallax
      new  Picea abies

    """
  options = "--leave-out sphagnum --leave-out 'PICEA EXCELSA'"
  expect_run(before, after, moss_table, CommandResult { stdout }, options)
}

test "a narrowed record is left out by the names taken together" with scenarios {
  before = """
    name,could be
    Briza media,
    Bryophyta indet.,Sphagnum fallax; Calliergonella cuspidata
    """
  after = "name\nBriza media\nSphagnum palustre\n"
  stdout = """
    Species lost               exactly 0
    Species gained             exactly 1
    Species that survived      exactly 1
    Species in the old survey  exactly 1  (1 record)
    Species in the new survey  exactly 2  (2 records)

    Certain survivors (1)
      Briza media

    Old records with no possible counterpart: none

    New records with no possible counterpart (1)
      Sphagnum palustre

    Apparent losses that naming alone could explain: none

    Apparent gains that naming alone could explain: none

    Left out (1)
      old  Bryophyta indet. (narrowed to Sphagnum fallax; Calliergonella cuspidata)

    """
  options = "--leave-out 'Sphagnum fallax' --leave-out 'Calliergonella cuspidata'"
  expect_run(before, after, moss_table, CommandResult { stdout }, options)
}

test "--leave-out works with --field-names" with scenarios {
  before = "name\nBriza media L.\nCarex cf. flacca\n"
  after = """
    name
    Sphagnum cf. palustre
    Carex nigra (L.) Reichard
    Sphagnum fallax (H.Klinggr.) H.Klinggr.
    Briza media
    """
  stdout = """
    Species lost               0 to 1
    Species gained             0 to 1
    Species that survived      1 to 2
    Species in the old survey  exactly 2  (2 records)
    Species in the new survey  exactly 2  (2 records)

    Certain survivors (1)
      Briza media

    Old records with no possible counterpart: none

    New records with no possible counterpart: none

    Apparent losses that naming alone could explain: none

    Apparent gains that naming alone could explain (1)
      Carex nigra  could be  Carex cf. flacca

    What the ambiguous records could mean (1)
      old  Carex cf. flacca  one of  Carex flacca, Carex nigra, an unlisted species

    Doubtful records (1)
      old  Carex cf. flacca  could be  Carex nigra

    Left out (2)
      new  Sphagnum cf. palustre
      new  Sphagnum fallax

    """
  options = "--leave-out Bryophyta --field-names"
  expect_run(before, after, moss_table, CommandResult { stdout }, options)
}

test "the report says so if nothing was left out" with scenarios {
  before = "name\nBriza media\n"
  after = "name\nBriza media\nCarex nigra\n"
  stdout = """
    Species lost               exactly 0
    Species gained             exactly 1
    Species that survived      exactly 1
    Species in the old survey  exactly 1  (1 record)
    Species in the new survey  exactly 2  (2 records)

    Certain survivors (1)
      Briza media

    Old records with no possible counterpart: none

    New records with no possible counterpart (1)
      Carex nigra

    Apparent losses that naming alone could explain: none

    Apparent gains that naming alone could explain: none

    Left out: none

    """
  options = "--leave-out Bryophyta"
  expect_run(before, after, moss_table, CommandResult { stdout }, options)
}

test "each name to leave out that isn't in the table is named" with scenarios {
  list = "name\nBriza media\n"
  stderr = "resurvey: --leave-out: \"Lichenes\" isn't in the table\n"
  expect_run(list, list, moss_table, CommandResult { exit_code: 2, stderr }, "--leave-out Lichenes")

  both = stderr + "resurvey: --leave-out: \"Carex sp.\" isn't in the table\n"
  options = "--leave-out Lichenes --leave-out ' picea  abies ' --leave-out 'Carex sp.'"
  expect_run(list, list, moss_table, CommandResult { exit_code: 2, stderr: both }, options)
}

test "a list is still checked in full, whatever is left out" with scenarios {
  before = "name\nBriza media\n"
  (row, complaint) = each(
    ("Sphagnum capillifolium", "isn't in the table"),
    (
      "Sphagnum spp.",
      "could be any number of species: write sp. to count it as one, or split it in the table",
    ),
  )
  refused = CommandResult { exit_code: 1, stderr: "new:3: \"{row}\" {complaint}\n" }
  expect_run(before, "{before}{row}\n", moss_table, refused, "--leave-out Bryophyta")
}

test "leaving out a record makes no loss or gain of one that could be the same" with scenarios {
  before = "name\nCarex sp.\n"
  after = "name\nCarex nigra\nSphagnum palustre\nBryophyta indet.\n"
  stdout = """
    Species lost               0 to 1
    Species gained             exactly 0
    Species that survived      exactly 0
    Species in the old survey  exactly 1  (1 record)
    Species in the new survey  exactly 0  (1 record)

    Certain survivors: none

    Old records with no possible counterpart: none

    New records with no possible counterpart (1)
      Bryophyta indet.

    Apparent losses that naming alone could explain (1)
      Carex sp.  could be  Carex nigra

    Apparent gains that naming alone could explain: none

    Broad records that add no species (1)
      new  Bryophyta indet.  is accounted for by  Sphagnum palustre

    What the ambiguous records could mean (2)
      old  Carex sp.         one of  Carex flacca, Carex nigra, an unlisted species
      new  Bryophyta indet.  one of  Calliergonella cuspidata, Sphagnum fallax, Sphagnum palustre, an unlisted species

    Left out (2)
      new  Carex nigra
      new  Sphagnum palustre

    """
  options = "--leave-out Sphagnum --leave-out 'Carex nigra'"
  expect_run(before, after, moss_table, CommandResult { stdout }, options)
}

test "a broad record could still be a left-out record of the other list" with scenarios {
  before = "name\nCarex sp.\nBriza media\n"
  after = "name\nCarex nigra\nBriza media\n"
  stdout = """
    Species lost               0 to 1
    Species gained             exactly 0
    Species that survived      exactly 1
    Species in the old survey  exactly 2  (2 records)
    Species in the new survey  exactly 1  (1 record)

    Certain survivors (1)
      Briza media

    Old records with no possible counterpart: none

    New records with no possible counterpart: none

    Apparent losses that naming alone could explain (1)
      Carex sp.  could be  Carex nigra

    Apparent gains that naming alone could explain: none

    What the ambiguous records could mean (1)
      old  Carex sp.  one of  Carex flacca, Carex nigra, an unlisted species

    Left out (1)
      new  Carex nigra

    """
  expect_run(before, after, moss_table, CommandResult { stdout }, "--leave-out 'Carex nigra'")
}
