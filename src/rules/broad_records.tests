// A broad identification could be any member of its group, and never adds a species when a listed
// member could account for it.
import server/scenarios { CommandResult }
import ./running { expect_run }

test "an aggregate could be the old record of its genus" with scenarios {
  before = "name\nRubus sp.\n"
  after = "name\nRubus fruticosus agg.\n"
  names = """
    name,relation,target
    Rubus,group,
    Rubus fruticosus agg.,group,
    """
  stdout = """
    Species lost               0 to 1
    Species gained             0 to 1
    Species that survived      0 to 1
    Species in the old survey  exactly 1  (1 record)
    Species in the new survey  exactly 1  (1 record)

    Certain survivors: none

    Old records with no possible counterpart: none

    New records with no possible counterpart: none

    Apparent losses that naming alone could explain (1)
      Rubus sp.  could be  Rubus fruticosus agg.

    Apparent gains that naming alone could explain (1)
      Rubus fruticosus agg.  could be  Rubus sp.

    What the ambiguous records could mean (2)
      old  Rubus sp.              one of  an unlisted species
      new  Rubus fruticosus agg.  one of  an unlisted species

    """
  expect_run(before, after, names, CommandResult { stdout })
}

test "an aggregate accounts for its genus, and a wider group stays outside it" with scenarios {
  before = "name\nRubus sp.\nRubus fruticosus agg.\nFestuca sp.\n"
  after = "name\nVulpia bromoides\n"
  names = """
    name,relation,target
    Rubus,group,
    Rubus fruticosus agg.,group,
    Festuca s.l.,group,
    Festuca,group,Festuca s.l.
    Vulpia,group,Festuca s.l.
    Vulpia bromoides,species,
    """
  stdout = """
    Species lost               exactly 2
    Species gained             exactly 1
    Species that survived      exactly 0
    Species in the old survey  exactly 2  (3 records)
    Species in the new survey  exactly 1  (1 record)

    Certain survivors: none

    Old records with no possible counterpart (3)
      Rubus sp.
      Rubus fruticosus agg.
      Festuca sp.

    New records with no possible counterpart (1)
      Vulpia bromoides

    Apparent losses that naming alone could explain: none

    Apparent gains that naming alone could explain: none

    Broad records that add no species (1)
      old  Rubus sp.  is accounted for by  Rubus fruticosus agg.

    What the ambiguous records could mean (3)
      old  Rubus sp.              one of  an unlisted species
      old  Rubus fruticosus agg.  one of  an unlisted species
      old  Festuca sp.            one of  an unlisted species

    """
  expect_run(before, after, names, CommandResult { stdout })
}

test "a record of a family brings a warning about what has none" with scenarios {
  before = "name\nPoaceae indet.\nCarex flacca\n"
  after = "name\nBriza media\nCarex flacca\nTaraxacum sp.\n"
  names = """
    name,relation,target
    Poaceae,group,
    Poa annua,species,Poaceae
    Cyperaceae,group,
    Carex,group,Cyperaceae
    Carex flacca,species,
    Briza media,species,
    Taraxacum,group,
    Urtica dioica,species,
    """
  stdout = """
    Species lost               exactly 1
    Species gained             exactly 2
    Species that survived      exactly 1
    Species in the old survey  exactly 2  (2 records)
    Species in the new survey  exactly 3  (3 records)

    Certain survivors (1)
      Carex flacca

    Old records with no possible counterpart (1)
      Poaceae indet.

    New records with no possible counterpart (2)
      Briza media
      Taraxacum sp.

    Apparent losses that naming alone could explain: none

    Apparent gains that naming alone could explain: none

    What the ambiguous records could mean (2)
      old  Poaceae indet.  one of  Poa annua, an unlisted species
      new  Taraxacum sp.   one of  an unlisted species

    """
  stderr = "warning: the table gives these no family, so they're taken to be outside every family: "
    + "Briza, Taraxacum\n"
  expect_run(before, after, names, CommandResult { stdout, stderr })
}

test "an spp. is accepted beside a listed member, and adds nothing" with scenarios {
  before = "name\nCarex spp.\nCarex hirta\n"
  after = "name\nCarex sp.\n"
  names = """
    name,relation,target
    Carex,group,
    Carex caryophyllea,species,
    Carex disticha,species,
    Carex flacca,species,
    Carex hirta,species,
    Carex nigra,species,
    Carex panicea,species,
    """
  stdout = """
    Species lost               0 to 1
    Species gained             0 to 1
    Species that survived      0 to 1
    Species in the old survey  exactly 1  (2 records)
    Species in the new survey  exactly 1  (1 record)

    Certain survivors: none

    Old records with no possible counterpart: none

    New records with no possible counterpart: none

    Apparent losses that naming alone could explain (1)
      Carex hirta  could be  Carex sp.

    Apparent gains that naming alone could explain: none

    Names in both lists that may not be the same species (1)
      Carex sp.  could have been  Carex spp., Carex hirta

    Broad records that add no species (1)
      old  Carex spp.  is accounted for by  Carex hirta

    What the ambiguous records could mean (2)
      old  Carex spp.  one of  Carex caryophyllea, Carex disticha, Carex flacca, Carex hirta, Carex nigra and 2 more
      new  Carex sp.   one of  Carex caryophyllea, Carex disticha, Carex flacca, Carex hirta, Carex nigra and 2 more

    """
  expect_run(before, after, names, CommandResult { stdout })
}
