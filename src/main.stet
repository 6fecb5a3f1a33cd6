// exam-sheets ROSTER SHEETS
//
// Reads the two files and prints the report. It exits with 1 for a mistake in a file, with 2 for a
// wrong option or a file that can't be read, and with 3 if output was lost.
import cli
import io
import system
import ./contenders { Margin }
import ./export
import ./matching
import ./records { Problem }
import ./report
import ./roster
import ./rulings { Rulings }
import ./scan

// Assigns scanned answer sheets to a class roster, despite badly filled student numbers.
data Options {
  roster: cli.File,  // a CSV file with the columns number, name and room
  sheets: cli.File,  // a CSV file with the columns sheet, name, room, digit1, digit2 and so on
  margin: Margin = matching.default_margin,  // hold a sheet if another assignment is this close
  csv: Bool,  // print CSV in place of the report
}

Options is cli.Cli {
  roster as "ROSTER", sheets as "SHEETS", margin as "--margin POINTS"
}

type Failure { exit_code: u8, message: Text }

fn read_text(file: cli.File) -> Text {
  claim if succeeds {
    any io.read_text(path, _) returned text { path == file.path() and text == result }
  }

  io.read_text(file.path()) catch e { fail Failure { exit_code: 2, message: "{e.unquoted()}" } }
}

fn mistake_in(file: cli.File, problem: Problem) -> Failure {
  Failure { exit_code: 1, message: "{file.setting()}: line {problem.line}: {problem.message}" }
}

fn output_for(class_list: roster.Roster, scanned: scan.Scan, options: Options) -> Text {
  rulings = Rulings(scanned.sheets.size, class_list.students.size)
  findings = matching.match_sheets(class_list, scanned, rulings, options.margin)
  if options.csv { export.render(findings) } else { report.render(findings) }
}

// Nothing but the parsers looks at the files, so the scores that they drop can't come back.
fn run(options: Options) {
  claim never uses files except [files.read]
  claim if succeeds {
    any read_text(roster_file) returned roster_text {
      any read_text(sheets_file) returned sheets_text {
        roster_file == options.roster
          and sheets_file == options.sheets
          and roster.parse(roster_text) returns class_list
          and scan.parse(sheets_text, class_list.width) returns scanned
          and io.printed() == output_for(class_list, scanned, options)
      }
    }
  }

  roster_text = read_text(options.roster)
  sheets_text = read_text(options.sheets)
  class_list = roster.parse(roster_text) catch e { fail mistake_in(options.roster, e) }
  scanned = scan.parse(sheets_text, class_list.width) catch e { fail mistake_in(options.sheets, e) }
  output = output_for(class_list, scanned, options)
  io.with_stdout(add => add(output)) catch e {
    fail Failure { exit_code: 3, message: "the output is incomplete: {e.text()}" }
  }
}

fn main() -> u8 {
  options = cli.read<Options>("exam-sheets") catch e { return cli.report(e) }
  run(options) catch failure {
    return io.report(failure.exit_code, "exam-sheets: {system.unquoted_line(failure.message)}")
  }

  0
}
