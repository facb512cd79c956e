// With --field-names, a name that the table has two uses of can't do without its authority.
import server/scenarios { CommandResult }
import ./running { expect_run }

test "an authority isn't dropped from a name that was reused" with scenarios {
  before = "name\nOrchis latifolia L.\n"
  after = "name\nDactylorhiza majalis\n"
  names = """
    name,relation,target
    Dactylorhiza incarnata,species,
    Dactylorhiza majalis,species,
    Orchis latifolia,synonym,Dactylorhiza incarnata
    Orchis latifolia auct.,synonym,Dactylorhiza majalis
    """
  stderr = `old:2: "Orchis latifolia L." has a name that was reused, since the table also has it `
    + `with an authority or "auct.": write it just as the table does`
    + "\n"
  expect_run(before, after, names, CommandResult { exit_code: 1, stderr }, "--field-names")
}

test "a note after the table's authority doesn't hide a reused name" with scenarios {
  before = "name\nJuncus sylvaticus Reichard\n"
  after = "name\nJuncus acutiflorus\n"
  names = """
    name,relation,target
    Luzula sylvatica,species,
    Juncus acutiflorus,species,
    Juncus sylvaticus,synonym,Luzula sylvatica
    Juncus sylvaticus Reichard nom. illeg.,synonym,Juncus acutiflorus
    """
  stderr = `old:2: "Juncus sylvaticus Reichard" has a name that was reused, since the table also `
    + `has it with an authority or "auct.": write it just as the table does`
    + "\n"
  expect_run(before, after, names, CommandResult { exit_code: 1, stderr }, "--field-names")
}
