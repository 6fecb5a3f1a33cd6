// exam-sheets ROSTER SHEETS [--decisions FILE] [--margin POINTS] [--room ROOM] [--csv]
//
// Reads the files and prints the report. It exits with 1 for a mistake in a file, with 2 for a
// wrong option, an unknown room or a file that can't be read, and with 3 if output was lost.
import cli
import io
import system
import ./candidates { Margin }
import ./decisions { Decisions }
import ./export
import ./matching
import ./records { Problem }
import ./report
import ./roster
import ./scan
import ./scope { Scope }

// Assigns scanned answer sheets to a class roster, despite badly filled student numbers.
data Options {
  roster: cli.File,  // a CSV file with the columns number, name and room
  sheets: cli.File,  // a CSV file with the columns sheet, name, room, digit1, digit2 and so on
  decisions: cli.File?,  // your decisions by hand, as CSV with decision, sheet and number
  margin: Margin = matching.default_margin,  // hold a sheet if another assignment is this close
  room: Text?,  // report on just this room's sheets and students
  csv: Bool,  // print CSV in place of the report
}

Options is cli.Cli {
  roster as "ROSTER",
  sheets as "SHEETS",
  decisions as "--decisions FILE",
  margin as "--margin POINTS",
  room as "--room ROOM"
}

// Add each new Bool of Options here. `reject_repeats` refuses a second use only of an option that
// takes a value, so `read_options` has to count the flags itself.
const flags = ["--csv"]

fn Options.scope(self) -> Scope {
  if @room is some(room) { :room(room) } else { :whole_class }
}

type Failure { exit_code: u8, message: Text }

// A file's text, and its name for the messages.
data Input { name: Text, text: Text }

fn read_input(file: cli.File) -> Input {
  claim if succeeds {
    any io.read_text(path, _) returned text { path == file.path() and text == result.text }
  }

  text = io.read_text(file.path()) catch e {
    fail Failure { exit_code: 2, message: "{e.unquoted()}" }
  }

  Input { name: "{file.setting()}", text }
}

fn Input.mistake(self, problem: Problem) -> Failure {
  Failure { exit_code: 1, message: "{@name}: line {problem.line}: {problem.message}" }
}

fn output_for(
  class_list: roster.Roster,
  scanned: scan.Scan,
  decided: Decisions,
  options: Options,
) -> Text {
  proved require decided.fits(scanned.sheets.size, class_list.students.size)

  findings = matching.match_sheets(class_list, scanned, decided, options.margin)
  scope = options.scope()
  if options.csv { export.render(findings, scope) } else { report.render(findings, scope) }
}

// Nothing but the parsers looks at the files, so the scores that they drop can't come back.
fn run(options: Options) {
  claim never uses files except [files.read]
  claim if succeeds {
    any read_input(roster_file) returned roster_input {
      any read_input(sheets_file) returned sheets_input {
        roster_file == options.roster
          and sheets_file == options.sheets
          and roster.parse(roster_input.text) returns class_list
          and scan.parse(sheets_input.text, class_list.width) returns scanned
          and if options.decisions is some(file) {
            any read_input(decisions_file) returned decisions_input {
              decisions_file == file
                and decisions.parse(decisions_input.text, class_list, scanned) returns decided
                and io.printed() == output_for(class_list, scanned, decided, options)
            }
          } else {
            blank = Decisions(scanned.sheets.size, class_list.students.size)
            io.printed() == output_for(class_list, scanned, blank, options)
          }
      }
    }
  }

  // A file that can't be read is named before a mistake in another.
  roster_input = read_input(options.roster)
  sheets_input = read_input(options.sheets)
  decisions_input = options.decisions.map(file => read_input(file))

  class_list = roster.parse(roster_input.text) catch e { fail roster_input.mistake(e) }
  scanned = scan.parse(sheets_input.text, class_list.width) catch e { fail sheets_input.mistake(e) }
  decided = match decisions_input {
    some(input) => decisions.parse(input.text, class_list, scanned) catch e {
      fail input.mistake(e)
    }
    none => Decisions(scanned.sheets.size, class_list.students.size)
  }

  scope = options.scope()
  if scope is :room(room) and scope.is_empty(class_list, scanned) {
    fail Failure { exit_code: 2, message: "room \"{room}\" has no sheet and no student" }
  }

  output = output_for(class_list, scanned, decided, options)
  io.with_stdout(add => add(output)) catch e {
    fail Failure { exit_code: 3, message: "the output is incomplete: {e.text()}" }
  }
}

fn read_options() -> Options {
  options = cli.read<Options>("exam-sheets", reject_repeats: true)

  // Whatever follows `--` is a file's name.
  args = Env.args()
  end = args.find_where(arg => arg == "--") else args.size
  for flag in flags {
    if args[..end].count(arg => arg == flag) > 1 {
      fail cli.invalid("exam-sheets", "{system.unquoted_line(flag)} was given twice")
    }
  }

  options
}

fn main() -> u8 {
  options = read_options() catch e { return cli.report(e) }
  run(options) catch failure {
    return io.report(failure.exit_code, "exam-sheets: {system.unquoted_line(failure.message)}")
  }

  0
}
