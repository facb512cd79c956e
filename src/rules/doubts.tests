// A doubt is never hidden: the limits cover both ways of reading it.
import server/scenarios { CommandResult }
import ./running { expect_run }
import ./tables { carex_table }

test "beside a member of its genus, a doubt may or may not be a second species" with scenarios {
  before = """
    name
    Carex nigra
    Carex cf. panicea
    """
  after = """
    name
    Carex nigra
    Carex panicea
    Carex hirta
    """
  stdout = """
    Species lost               exactly 0
    Species gained             1 to 2
    Species that survived      1 to 2
    Species in the old survey  1 to 2     (2 records)
    Species in the new survey  exactly 3  (3 records)

    Certain survivors (1)
      Carex nigra

    Old records with no possible counterpart: none

    New records with no possible counterpart: none

    Apparent losses that naming alone could explain: none

    Apparent gains that naming alone could explain (1)
      Carex panicea  could be  Carex cf. panicea

    Counted as changes, since only those broad records could match them (1)
      new  Carex hirta  could only match  Carex cf. panicea

    What the ambiguous records could mean (1)
      old  Carex cf. panicea  one of  Carex flacca, Carex hirta, Carex nigra, Carex panicea, an unlisted species

    Doubtful records (1)
      old  Carex cf. panicea  could be  Carex nigra, Carex panicea, Carex hirta

    """
  expect_run(before, after, carex_table, CommandResult { stdout }, "--field-names")
}

test "each doubt is read independently, and can account for its genus" with scenarios {
  before = """
    name
    cf. Carex flacca Schreb.
    Carex panicea?
    Carex sp.
    """
  after = """
    name
    Carex flacca
    Carex panicea
    """
  stdout = """
    Species lost               0 to 1
    Species gained             0 to 2
    Species that survived      0 to 2
    Species in the old survey  1 to 2     (3 records)
    Species in the new survey  exactly 2  (2 records)

    Certain survivors: none

    Old records with no possible counterpart: none

    New records with no possible counterpart: none

    Apparent losses that naming alone could explain: none

    Apparent gains that naming alone could explain (2)
      Carex flacca   could be  cf. Carex flacca, Carex panicea?, Carex sp.
      Carex panicea  could be  cf. Carex flacca, Carex panicea?, Carex sp.

    Broad records that add no species (1)
      old  Carex sp.  is accounted for by  cf. Carex flacca

    What the ambiguous records could mean (3)
      old  cf. Carex flacca  one of  Carex flacca, Carex hirta, Carex nigra, Carex panicea, an unlisted species
      old  Carex panicea?    one of  Carex flacca, Carex hirta, Carex nigra, Carex panicea, an unlisted species
      old  Carex sp.         one of  Carex flacca, Carex hirta, Carex nigra, Carex panicea, an unlisted species

    Doubtful records (2)
      old  cf. Carex flacca  could be  Carex flacca, Carex panicea
      old  Carex panicea?    could be  Carex flacca, Carex panicea

    """
  expect_run(before, after, carex_table, CommandResult { stdout }, "--field-names")
}

test "--csv has pairs and doubts, which could be can settle" with scenarios {
  before = """
    name,could be
    Agrostis tenuis/vinealis,
    Carex cf. flacca,Carex panicea
    Anacamptis morio,
    Briza media?,
    """
  after = """
    name
    Agrostis capillaris
    Carex panicea
    Orchis cf. morio
    """
  names = """
    name,relation,target
    Agrostis capillaris,species,
    Agrostis vinealis,species,
    Agrostis tenuis,synonym,Agrostis capillaris
    Carex,group,
    Carex flacca,species,
    Carex panicea,species,
    Orchis,group,
    Anacamptis morio,species,
    Orchis morio,synonym,Anacamptis morio
    Briza,group,
    Briza media,species,
    """
  stdout = """
    list,line,name,verdict,could mean,counterparts,accounted for by
    "old","2","Agrostis tenuis/vinealis","possible match","Agrostis capillaris; Agrostis vinealis","Agrostis capillaris",""
    old,3,Carex cf. flacca,survivor,Carex panicea,Carex panicea,
    old,4,Anacamptis morio,possible match,Anacamptis morio,Orchis cf. morio,
    "old","5","Briza media?","no counterpart","Briza media; an unlisted species","",""
    new,2,Agrostis capillaris,possible match,Agrostis capillaris,Agrostis tenuis/vinealis,
    new,3,Carex panicea,survivor,Carex panicea,Carex cf. flacca,
    "new","4","Orchis cf. morio","doubtful","Anacamptis morio; an unlisted species","Anacamptis morio",""

    """
  expect_run(before, after, names, CommandResult { stdout }, "--field-names --csv")
}

test "a doubt doesn't account for an spp. of its genus" with scenarios {
  before = "name\nCarex cf. flacca\nCarex spp.\n"
  after = "name\nCarex nigra\n"
  stderr = `old:3: "Carex spp." could be any number of species: write sp. to count it as one, or `
    + "split it in the table\n"
  expect_run(before, after, carex_table, CommandResult { exit_code: 1, stderr }, "--field-names")
}
