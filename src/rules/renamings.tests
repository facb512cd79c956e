// A pure renaming is never a loss or a gain, and a list's own names say which genera its species
// are in.
import server/scenarios { CommandResult }
import ./running { expect_run }

test "a former name accounts for its old genus in the new list too" with scenarios {
  before = "name\nOrchis sp.\nOrchis morio\n"
  after = "name\nOrchis sp.\nOrchis morio\n"
  names = """
    name,relation,target
    Orchis,group,
    Anacamptis morio,species,
    Orchis morio,synonym,Anacamptis morio
    """
  stdout = """
    Species lost               exactly 0
    Species gained             exactly 0
    Species that survived      exactly 1
    Species in the old survey  exactly 1  (2 records)
    Species in the new survey  exactly 1  (2 records)

    Certain survivors (1)
      Anacamptis morio

    Old records with no possible counterpart: none

    New records with no possible counterpart: none

    Apparent losses that naming alone could explain: none

    Apparent gains that naming alone could explain: none

    Broad records that add no species (2)
      old  Orchis sp.  is accounted for by  Orchis morio (synonym)
      new  Orchis sp.  is accounted for by  Orchis morio (synonym)

    What the ambiguous records could mean (2)
      old  Orchis sp.  one of  Anacamptis morio, an unlisted species
      new  Orchis sp.  one of  Anacamptis morio, an unlisted species

    """
  expect_run(before, after, names, CommandResult { stdout })
}

test "a synonym that neither list uses makes no gain certain" with scenarios {
  before = "name\nFestuca pratensis\nLolium sp.\n"
  after = "name\nSchedonorus pratensis\nLolium perenne\n"
  names = """
    name,relation,target
    Lolium,group,
    Lolium perenne,species,
    Schedonorus pratensis,species,
    Festuca pratensis,synonym,Schedonorus pratensis
    Lolium pratense,synonym,Schedonorus pratensis
    """
  stdout = """
    Species lost               0 to 1
    Species gained             0 to 1
    Species that survived      1 to 2
    Species in the old survey  exactly 2  (2 records)
    Species in the new survey  exactly 2  (2 records)

    Certain survivors (1)
      Schedonorus pratensis

    Old records with no possible counterpart: none

    New records with no possible counterpart: none

    Apparent losses that naming alone could explain (2)
      Festuca pratensis (synonym)  is        Schedonorus pratensis
      Lolium sp.                   could be  Lolium perenne

    Apparent gains that naming alone could explain (2)
      Schedonorus pratensis  is        Festuca pratensis (synonym)
      Lolium perenne         could be  Lolium sp.

    What the ambiguous records could mean (1)
      old  Lolium sp.  one of  Lolium perenne, an unlisted species

    """
  expect_run(before, after, names, CommandResult { stdout })
}

test "a list's own name for a species says which genus it's in there" with scenarios {
  before = """
    name
    Orchis sp.
    Anacamptis morio
    Aira sp.
    Vignea vulpina
    Carex sp.
    """
  after = """
    name
    Orchis sp.
    Anacamptis morio
    Deschampsia cespitosa
    Carex vulpina
    """
  names = """
    name,relation,target
    Orchis,group,
    Orchis mascula,species,
    Anacamptis morio,species,
    Aira,group,
    Aira praecox,species,
    Deschampsia cespitosa,species,
    Aira cespitosa,synonym,Deschampsia cespitosa
    Carex,group,
    Carex vulpina,species,
    Vignea vulpina,synonym,Carex vulpina
    Orchis morio,synonym,Anacamptis morio
    """
  stdout = """
    list,line,name,verdict,could mean,counterparts,accounted for by
    "old","2","Orchis sp.","possible match","Orchis mascula; an unlisted species","Orchis sp.",""
    old,3,Anacamptis morio,survivor,Anacamptis morio,Anacamptis morio,
    "old","4","Aira sp.","possible match","Aira praecox; Deschampsia cespitosa; an unlisted species","Deschampsia cespitosa",""
    old,5,Vignea vulpina,survivor,Carex vulpina,Carex vulpina,
    "old","6","Carex sp.","accounted for","Carex vulpina; an unlisted species","Carex vulpina","Vignea vulpina"
    "new","2","Orchis sp.","possible match","Orchis mascula; an unlisted species","Orchis sp.",""
    new,3,Anacamptis morio,survivor,Anacamptis morio,Anacamptis morio,
    new,4,Deschampsia cespitosa,possible match,Deschampsia cespitosa,Aira sp.,
    "new","5","Carex vulpina","survivor","Carex vulpina","Vignea vulpina; Carex sp.",""

    """
  expect_run(before, after, names, CommandResult { stdout }, "--csv")
}

test "a doubt names its species, so an unused synonym of it leaves its genus" with scenarios {
  before = "name\nFestuca cf. pratensis\nLolium sp.\n"
  after = "name\nSchedonorus pratensis\nLolium perenne\n"
  names = """
    name,relation,target
    Festuca,group,
    Lolium,group,
    Lolium perenne,species,
    Schedonorus pratensis,species,
    Festuca pratensis,synonym,Schedonorus pratensis
    Lolium pratense,synonym,Schedonorus pratensis
    """
  stdout = """
    Species lost               0 to 2
    Species gained             0 to 2
    Species that survived      0 to 2
    Species in the old survey  exactly 2  (2 records)
    Species in the new survey  exactly 2  (2 records)

    Certain survivors: none

    Old records with no possible counterpart: none

    New records with no possible counterpart: none

    Apparent losses that naming alone could explain (1)
      Lolium sp.  could be  Lolium perenne

    Apparent gains that naming alone could explain (2)
      Schedonorus pratensis  could be  Festuca cf. pratensis
      Lolium perenne         could be  Lolium sp.

    What the ambiguous records could mean (2)
      old  Festuca cf. pratensis  one of  Schedonorus pratensis, an unlisted species
      old  Lolium sp.             one of  Lolium perenne, an unlisted species

    Doubtful records (1)
      old  Festuca cf. pratensis  could be  Schedonorus pratensis

    """
  expect_run(before, after, names, CommandResult { stdout }, "--field-names")
}

test "a merged name takes its own unused synonyms out of their genera, and not its target's"
    with scenarios {
  before = """
    name
    Festuca apennina
    Lolium sp.
    Deschampsia alpina
    Aira sp.
    """
  after = "name\nSchedonorus pratensis\nDeschampsia cespitosa\n"
  names = """
    name,relation,target
    Lolium,group,
    Lolium perenne,species,
    Schedonorus pratensis,species,
    Festuca apennina,merged,Schedonorus pratensis
    Lolium pratense,synonym,Schedonorus pratensis
    Aira,group,
    Aira praecox,species,
    Deschampsia cespitosa,species,
    Deschampsia alpina,merged,Deschampsia cespitosa
    Aira alpina,synonym,Deschampsia alpina
    """
  stdout = """
    list,line,name,verdict,could mean,counterparts,accounted for by
    old,2,Festuca apennina,survivor,Schedonorus pratensis,Schedonorus pratensis,
    "old","3","Lolium sp.","accounted for","Lolium perenne; Schedonorus pratensis; an unlisted species","Schedonorus pratensis","Festuca apennina"
    old,4,Deschampsia alpina,survivor,Deschampsia cespitosa,Deschampsia cespitosa,
    "old","5","Aira sp.","no counterpart","Aira praecox; an unlisted species","",""
    "new","2","Schedonorus pratensis","survivor","Schedonorus pratensis","Festuca apennina; Lolium sp.",""
    new,3,Deschampsia cespitosa,survivor,Deschampsia cespitosa,Deschampsia alpina,

    """
  expect_run(before, after, names, CommandResult { stdout }, "--csv")
}
