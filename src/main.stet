// exam-sheets ROSTER SHEETS [--decisions FILE] [--room ROOM]
//
// Reads the files and prints the report. It exits with 1 for a mistake in a file, with 2 for a
// wrong option, an unknown room or a file that can't be read, and with 3 if output was lost.
import cli
import io
import system
import ./candidates { Margin }
import ./decisions { Decisions }
import ./export
import ./matching
import ./records { Problem }
import ./report
import ./roster
import ./scan
import ./scope { Scope }

// Assigns scanned answer sheets to a class roster, despite badly filled student numbers.
data Options {
  roster: cli.File,  // a CSV file with the columns number, name and room
  sheets: cli.File,  // a CSV file with the columns sheet, name, room, digit1, digit2 and so on
  decisions: cli.File?,  // your decisions by hand, as CSV with decision, sheet and number
  margin: Margin = matching.default_margin,  // hold a sheet if another assignment is this close
  room: Text?,  // report on just this room's sheets and students
  csv: Bool,  // print CSV in place of the report
}

Options is cli.Cli {
  roster as "ROSTER",
  sheets as "SHEETS",
  decisions as "--decisions FILE",
  margin as "--margin POINTS",
  room as "--room ROOM"
}

fn Options.scope(self) -> Scope {
  if @room is some(room) { :room(room) } else { :whole_class }
}

type Failure { exit_code: u8, message: Text }

fn read_text(file: cli.File) -> Text {
  claim if succeeds {
    any io.read_text(path, _) returned text { path == file.path() and text == result }
  }

  io.read_text(file.path()) catch e { fail Failure { exit_code: 2, message: "{e.unquoted()}" } }
}

fn mistake_in(file: cli.File, problem: Problem) -> Failure {
  Failure { exit_code: 1, message: "{file.setting()}: line {problem.line}: {problem.message}" }
}

fn output_for(
  class_list: roster.Roster,
  scanned: scan.Scan,
  decided: Decisions,
  options: Options,
) -> Text {
  proved require decided.fits(scanned.sheets.size, class_list.students.size)

  findings = matching.match_sheets(class_list, scanned, decided, options.margin)
  scope = options.scope()
  if options.csv { export.render(findings, scope) } else { report.render(findings, scope) }
}

// Nothing but the parsers looks at the files, so the scores that they drop can't come back.
fn run(options: Options) {
  claim never uses files except [files.read]
  claim if succeeds {
    any read_text(roster_file) returned roster_text {
      any read_text(sheets_file) returned sheets_text {
        roster_file == options.roster
          and sheets_file == options.sheets
          and roster.parse(roster_text) returns class_list
          and scan.parse(sheets_text, class_list.width) returns scanned
          and if options.decisions is some(file) {
            any read_text(decisions_file) returned decisions_text {
              decisions_file == file
                and decisions.parse(decisions_text, class_list, scanned) returns decided
                and io.printed() == output_for(class_list, scanned, decided, options)
            }
          } else {
            blank = Decisions(scanned.sheets.size, class_list.students.size)
            io.printed() == output_for(class_list, scanned, blank, options)
          }
      }
    }
  }

  roster_text = read_text(options.roster)
  sheets_text = read_text(options.sheets)
  decisions_text = options.decisions.map(file => read_text(file))
  class_list = roster.parse(roster_text) catch e { fail mistake_in(options.roster, e) }
  scanned = scan.parse(sheets_text, class_list.width) catch e { fail mistake_in(options.sheets, e) }
  decided = if options.decisions is some(file) and decisions_text is some(text) {
    decisions.parse(text, class_list, scanned) catch e { fail mistake_in(file, e) }
  } else {
    Decisions(scanned.sheets.size, class_list.students.size)
  }

  if options.room is some(room) and options.scope().is_empty(class_list, scanned) {
    fail Failure { exit_code: 2, message: "room \"{room}\" has no sheet and no student" }
  }

  output = output_for(class_list, scanned, decided, options)
  io.with_stdout(add => add(output)) catch e {
    fail Failure { exit_code: 3, message: "the output is incomplete: {e.text()}" }
  }
}

fn read_options() -> Options {
  options = cli.read<Options>("exam-sheets", reject_repeats: true)

  // That leaves out flags. Whatever follows `--` is a file's name.
  args = Env.args()
  end = args.find_where(arg => arg == "--") else args.size
  if args[..end].count(arg => arg == "--csv") > 1 {
    fail cli.invalid("exam-sheets", "--csv was given twice")
  }

  options
}

fn main() -> u8 {
  options = read_options() catch e { return cli.report(e) }
  run(options) catch failure {
    return io.report(failure.exit_code, "exam-sheets: {system.unquoted_line(failure.message)}")
  }

  0
}
