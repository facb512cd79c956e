// Each of the other files in this folder has the worked cases of one rule, as whole runs of the
// command on a simulated machine. This one runs them.
import server/scenarios { CommandResult, run_command, write_file }
import /src/main

// The files are called "old", "new" and "table" in any message.
pub fn expect_run(before: Str, after: Str, names: Str, expected: CommandResult, options: Str = "") {
  scenarios.run(main.main, autostart: false, () => {
    write_file("old", before)
    write_file("new", after)
    write_file("table", names)
    expect run_command("old new table {options}") == expected
  })
}
