// The class list.
import ./bubbles { Digit }
import ./records { Problem, Record, Table }

pub type StudentNumber = Text where it.size > 0 and it.bytes.all(byte => byte.is_digit())

// `room` is empty if the student wasn't given one.
pub data Student { number: StudentNumber, name: Text, room: Text }

// `width` is how many digits a student number has.
pub type Roster { pub readonly students: List<Student>, pub readonly width: Size }
  // Nobody is listed twice, or they could receive two sheets.
  claim @students.all_distinct(student => student.number)

pub fn Student.digits(self) -> List<Digit> { @number.bytes.map(byte => Digit(byte - '0')) }

pub spec fn Student.is_from(self, file: Table, row: Int) -> Bool {
  @number == file.cell(row, "number")
    and @name == file.cell(row, "name")
    and @room == file.cell(row, "room")
}

pub fn parse(text: Str) -> Roster {
  // Each row is one student, made from just these cells.
  claim if succeeds and records.parse(text) returns file {
    result.students.size == file.rows.size
      and every at, student in result.students { student.is_from(file, at) }
  }

  claim if succeeds {
    result.students.size > 0
      and every student in result.students { student.number.size == result.width }
  }

  file = records.parse(text)
  rows = file.select(["number", "name", "room"], optional: ["room"])
  first = rows.first() else fail Problem { line: 1, message: "the roster has no students" }
  width = first.cells[0].size
  var students = List<Student>()
  for at, row in rows {
    invariant students.size == at

    student = parse_student(row)
    if student.number.size != width {
      fail row.problem(
        "{student.number} has {student.number.size} digits, but the first number has {width}. Were leading zeros dropped?"
      )
    }

    if students.any(earlier => earlier.number == student.number) {
      fail row.problem("the number {student.number} is listed twice")
    }

    students.push(student)
  }

  Roster { students, width }
}

fn parse_student(row: Record) -> Student {
  [written, name, room] = row.cells else panic("three columns were selected")
  number =
    StudentNumber.of(written) else fail row.problem("expected a student number, in digits only")
  Student { number, name, room }
}

// A roster may come from a gradebook, with scores of its own.
pub proof fn scores_are_ignored(text: Str, other_text: Str) {
  claim if records.parse(text) returns file
      and records.parse(other_text) returns other_file
      and agree_but_for_scores(file, other_file)
      and parse(text) returns roster
      and parse(other_text) returns other_roster {
    roster == other_roster
  }
}

spec fn agree_but_for_scores(file: Table, other: Table) -> Bool {
  file.rows.size == other.rows.size and every row in 0..file.rows.size {
    file.cell(row, "number") == other.cell(row, "number")
      and file.cell(row, "name") == other.cell(row, "name")
      and file.cell(row, "room") == other.cell(row, "room")
  }
}
