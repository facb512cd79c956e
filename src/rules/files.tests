// No record is lost, or made more certain, by the way that its file was typed or saved.
import server/scenarios { CommandResult }
import ./running { expect_run }
import ./tables { carex_table }

test "ditto marks don't swallow a row" with scenarios {
  before = "name,habitat\nBriza media,bank\nCarex flacca,\"\nCarex hirta,\"\nPoa annua,path\n"
  after = "name\nBriza media\nCarex flacca\nCarex hirta\nPoa annua\n"
  names = """
    name,relation,target
    Briza media,species,
    Carex flacca,species,
    Carex hirta,species,
    Poa annua,species,
    """
  stderr = "old:3: a quote opens a cell that runs on into the next line, and may be a ditto mark: "
    + "write out what it stands for, or start the cell with a word\n"
  expect_run(before, after, names, CommandResult { exit_code: 1, stderr })
}

test "a missing pair of quotes doesn't make a certain survivor" with scenarios {
  before = "name;could be;notes\nCarex sp.;Carex flacca; Carex hirta\n"
  after = "name\nCarex flacca\n"
  stderr =
    `old:2: "Carex sp." has "Carex hirta" in the cell after "could be": if it could be that too, `
      + "the names need quotes around them, and if that's a note, reword it\n"
  expect_run(before, after, carex_table, CommandResult { exit_code: 1, stderr })
}

test "a list may have tabs, CR LF, blank and repeated rows, and any case" with scenarios {
  before = "\u{feff}Plot\tNAME\tCould_Be\r\n1\tCarex sp.\tCarex hirta; Carex nigra\r\n"
    + "1\t Carex  glauca \t\r\n\t\t\r\n2\tcarex GLAUCA\t\r\n2\tBriza media\t\r\n"
  after = "name\nCarex flacca\nCarex nigra\n"
  names = """
    name,relation,target
    Carex,group,
    Carex flacca,species,
    Carex hirta,species,
    Carex nigra,species,
    Carex glauca,synonym,Carex flacca
    Briza media,species,
    """
  stdout = """
    Species lost               1 to 2
    Species gained             0 to 1
    Species that survived      1 to 2
    Species in the old survey  exactly 3  (3 records)
    Species in the new survey  exactly 2  (2 records)

    Certain survivors (1)
      Carex flacca

    Old records with no possible counterpart (1)
      Briza media

    New records with no possible counterpart: none

    Apparent losses that naming alone could explain (2)
      Carex sp. (narrowed to Carex hirta; Carex nigra)  could be  Carex nigra
      Carex glauca (synonym)                            is        Carex flacca

    Apparent gains that naming alone could explain (2)
      Carex flacca  is        Carex glauca (synonym)
      Carex nigra   could be  Carex sp. (narrowed to Carex hirta; Carex nigra)

    What the ambiguous records could mean (1)
      old  Carex sp. (narrowed to Carex hirta; Carex nigra)  one of  Carex hirta, Carex nigra

    """
  expect_run(before, after, names, CommandResult { stdout })
}
