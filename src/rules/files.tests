// No record is lost, or made more certain, by the way that its file was typed or saved.
import server/scenarios { CommandResult }
import ./running { expect_run }
import ./tables { carex_table }

test "ditto marks don't swallow a row" with scenarios {
  before = "name,habitat\nBriza media,bank\nCarex flacca,\"\nCarex hirta,\"\nPoa annua,path\n"
  after = "name\nBriza media\nCarex flacca\nCarex hirta\nPoa annua\n"
  names = """
    name,relation,target
    Briza media,species,
    Carex flacca,species,
    Carex hirta,species,
    Poa annua,species,
    """
  stderr = "old:3: a quote opens a cell that runs on into the next line, and may be a ditto mark: "
    + "write out what it stands for, or start the cell with a word\n"
  expect_run(before, after, names, CommandResult { exit_code: 1, stderr })
}

test "a missing pair of quotes doesn't make a certain survivor" with scenarios {
  before = "name;could be;notes\nCarex sp.;Carex flacca; Carex hirta\n"
  after = "name\nCarex flacca\n"
  stderr =
    `old:2: "Carex sp." has "Carex hirta" in the cell after "could be": if it could be that too, `
      + "the names need quotes around them, and if that's a note, reword it\n"
  expect_run(before, after, carex_table, CommandResult { exit_code: 1, stderr })
}
