// resurvey OLD NEW TABLE
//
// Reads the three files and prints the comparison. Only this module uses the outside world.
import cli
import io
import ./comparison
import ./families
import ./listing
import ./naming { FieldRules }
import ./readings { Species }
import ./report
import ./sheet
import ./survey
import ./taxonomy

// Compares an OLD and a NEW species list through a TABLE of names, and gives firm limits on how
// many species were lost and gained. All three are CSV files.
//
// A list has a "name" column, and may have a "could be" column that narrows a record. The table has
// the columns "name", "relation" and "target". A relation is species, group, synonym, merged,
// split, complete or absent.
data Options {
  old_list: cli.File,
  new_list: cli.File,
  names: cli.File,
  csv: Bool,              // print a row of CSV for each record, in place of the report
  field_names: Bool,      // read the lists' names as surveyors write them, such as "Briza media L."
  leave_out: List<Text>,  // leave out the records that can only be this group or species
}

Options is cli.Cli {
  old_list as "OLD", new_list as "NEW", names as "TABLE", leave_out as "--leave-out NAME"
}

// The input has to be mended. Each complaint is one line for the user.
data Refusal { complaints: List<Text> }

// The command line has names to leave out that the table doesn't.
data UnknownNames { names: List<Text> }

// Takes each name in its modern sense, as a "could be" cell does.
fn excluded_species(leave_out: [Text], names: taxonomy.Taxonomy) -> Set<Species> {
  claim succeeds == every name in leave_out { names.find(name) is not none }
  claim if succeeds {
    every species: Species {
      result.has(species) == any name in leave_out {
        names.find(name) is some(id) and names.could_mean(id, :new, species)
      }
    }
  }

  var species = Set<Species>(), unknown = List<Text>()
  for name in leave_out {
    match names.find(name) {
      some(id) => species.add_all(names.meaning(id, :new))
      none => unknown.push(name)
    }
  }

  if not unknown.is_empty() { fail UnknownNames { names: unknown } }
  species
}

fn complaints_about(file: cli.File, bad: sheet.BadFile) -> List<Text> {
  bad.problems.map(problem => "{file.path()}:{problem.line}: {problem.message}")
}

fn run(options: Options) -> Text {
  old_text = io.read_text(options.old_list.path())
  new_text = io.read_text(options.new_list.path())
  names_text = io.read_text(options.names.path())
  names = taxonomy.read_table(names_text) catch bad {
    fail Refusal { complaints: complaints_about(options.names, bad) }
  }

  excluded = excluded_species(options.leave_out.map(name => sheet.tidy(name)), names)
  rules: FieldRules? = if options.field_names { FieldRules(names) } else { none }

  // Both lists are read before either is refused, so that one run shows every unknown name.
  var surveys = List<survey.Survey>(), complaints = List<Text>()
  surveys.push(survey.read_survey(old_text, :old, names, rules)) catch bad {
    complaints += complaints_about(options.old_list, bad)
  }

  surveys.push(survey.read_survey(new_text, :new, names, rules)) catch bad {
    complaints += complaints_about(options.new_list, bad)
  }

  [before, after] = surveys else fail Refusal { complaints }

  compared = comparison.compare(before, after, excluded) catch tangle {
    advice =
      "too many ambiguous records overlap to work out the limits. Narrow some of those around"
    fail Refusal { complaints: ["resurvey: {advice} {tangle.names.join(", ")}"] }
  }

  if families.warning(compared.before.survey, compared.after.survey, names) is some(warning) {
    io.print_error(warning)
  }

  if options.csv { return listing.text(compared, names) }
  report.text(compared, names, shows_left_out: not options.leave_out.is_empty())
}

fn main() -> u8 {
  options = cli.read<Options>("resurvey") catch e { return cli.report(e) }
  output = run(options) catch e {
    match e {
      Refusal(refusal) => {
        for complaint in refusal.complaints { io.print_error(complaint) }
        return 1
      }
      UnknownNames(unknown) => {
        for name in unknown.names {
          io.print_error("resurvey: --leave-out: \"{name}\" isn't in the table")
        }

        return 2
      }
      io.Error(reason) => return io.report(2, "resurvey: {reason}")
    }
  }

  io.with_stdout(add => add(output)) catch e {
    return io.report(3, "resurvey: the output is incomplete: {e}")
  }

  0
}
