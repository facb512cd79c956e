// With --field-names an authority is dropped, but nothing that says which plant it was.
import server/scenarios { CommandResult }
import ./running { expect_run }
import ./tables { carex_table, poa_table }

test "authorities are dropped, and a subspecies is read by its row or its species" with scenarios {
  before = """
    name
    Briza media L.
    Briza media
    Orchis morio L.
    Festuca rubra L. ssp. commutata Gaudin
    Poa annua var. reptans Hausskn.
    """
  after = """
    name
    Briza media
    "Anacamptis morio (L.) R.M.Bateman, Pridgeon & M.W.Chase"
    Festuca nigrescens Lam.
    Taraxacum officinale F.H.Wigg. agg.
    """
  names = """
    name,relation,target
    Briza media,species,
    Anacamptis morio,species,
    Orchis morio,synonym,Anacamptis morio
    Festuca rubra,species,
    Festuca nigrescens,species,
    Festuca rubra subsp. commutata,synonym,Festuca nigrescens
    Poa annua,species,
    Taraxacum officinale agg.,group,
    """
  stdout = """
    Species lost               exactly 1
    Species gained             exactly 1
    Species that survived      exactly 3
    Species in the old survey  exactly 4  (4 records)
    Species in the new survey  exactly 4  (4 records)

    Certain survivors (3)
      Anacamptis morio
      Briza media
      Festuca nigrescens

    Old records with no possible counterpart (1)
      Poa annua var. reptans  now Poa annua

    New records with no possible counterpart (1)
      Taraxacum officinale agg.

    Apparent losses that naming alone could explain (2)
      Orchis morio (synonym)        is  Anacamptis morio
      Festuca rubra ssp. commutata  is  Festuca nigrescens

    Apparent gains that naming alone could explain (2)
      Anacamptis morio    is  Orchis morio (synonym)
      Festuca nigrescens  is  Festuca rubra ssp. commutata

    What the ambiguous records could mean (1)
      new  Taraxacum officinale agg.  one of  an unlisted species

    """
  expect_run(before, after, names, CommandResult { stdout }, "--field-names")
}

test "a second name isn't dropped as part of an authority" with scenarios {
  before = "name\nCarex flacca Schreb. or Carex panicea L.\n"
  after = "name\nCarex flacca\n"
  stderr = "old:2: \"Carex flacca Schreb. or Carex panicea L.\" isn't in the table\n"
  expect_run(before, after, carex_table, CommandResult { exit_code: 1, stderr }, "--field-names")
}

test "a subspecies isn't dropped with the authority that it touches" with scenarios {
  before = "name\nPoa pratensis L.subsp.angustifolia\n"
  after = "name\nPoa angustifolia\n"
  stderr = "old:2: \"Poa pratensis L.subsp.angustifolia\" isn't in the table\n"
  expect_run(before, after, poa_table(), CommandResult { exit_code: 1, stderr }, "--field-names")
}

test "a hybrid's other parent isn't dropped as an authority" with scenarios {
  before = "name\nSalix caprea\n"
  after = "name\nSalix caprea X Cinerea\n"
  names = """
    name,relation,target
    Salix,group,
    Salix caprea,species,
    Salix cinerea,species,
    """
  stderr = "new:2: \"Salix caprea X Cinerea\" isn't in the table\n"
  expect_run(before, after, names, CommandResult { exit_code: 1, stderr }, "--field-names")
}

test "a hybrid sign hides neither the epithet nor the genus" with scenarios {
  before = """
    name
    Salix × Smithiana Willd.
    Festulolium sp.
    × Festulolium loliaceum
    Poa annua var. reptans
    Poa pratensis L.
    Astragalus iselyi S.L.Welsh
    """
  after = """
    name
    Salix × smithiana
    Poa annua
    Poa pratensis
    Astragalus iselyi
    """
  names = """
    name,relation,target
    Poa,group,
    Poa pratensis,species,
    Poa angustifolia,species,
    Poa pratensis L. subsp. angustifolia (L.) Gaudin,synonym,Poa angustifolia
    Poa annua,species,
    Poa annua subsp. reptans Hausskn.,merged,Poa annua
    Astragalus iselyi,species,
    Salix × smithiana,species,
    Festulolium,group,
    × Festulolium loliaceum,species,
    """
  stdout = """
    Species lost               exactly 1
    Species gained             exactly 0
    Species that survived      exactly 4
    Species in the old survey  exactly 5  (6 records)
    Species in the new survey  exactly 4  (4 records)

    Certain survivors (4)
      Astragalus iselyi
      Poa annua
      Poa pratensis
      Salix × smithiana

    Old records with no possible counterpart (2)
      Festulolium sp.
      × Festulolium loliaceum

    New records with no possible counterpart: none

    Apparent losses that naming alone could explain (1)
      Poa annua var. reptans  is  Poa annua

    Apparent gains that naming alone could explain (1)
      Poa annua  is  Poa annua var. reptans

    Broad records that add no species (1)
      old  Festulolium sp.  is accounted for by  × Festulolium loliaceum

    What the ambiguous records could mean (1)
      old  Festulolium sp.  one of  × Festulolium loliaceum, an unlisted species

    """
  expect_run(before, after, names, CommandResult { stdout }, "--field-names")
}
