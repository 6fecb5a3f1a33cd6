// The class list.
import ./bubbles { Digit }
import ./records { Problem, Record }

pub type StudentNumber = Text where it.size > 0 and it.bytes.all(byte => byte.is_digit())

// `room` is empty if the student wasn't given one.
pub data Student { number: StudentNumber, name: Text, room: Text }

// `width` is how many digits a student number has.
pub type Roster { pub readonly students: List<Student>, pub readonly width: Size }
  // Nobody is listed twice, or they could receive two sheets.
  claim @students.all_distinct(student => student.number)

pub fn Student.digits(self) -> List<Digit> { @number.bytes.map(byte => Digit(byte - '0')) }

pub fn parse(text: Str) -> Roster {
  rows = records.parse(text).select(["number", "name", "room"], optional: ["room"])
  first = rows.first() else fail Problem { line: 1, message: "the roster has no students" }
  width = first.cells[0].size
  var students = List<Student>()
  for row in rows {
    student = parse_student(row)
    if student.number.size != width {
      fail row.problem(
        "{student.number} has {student.number.size} digits, but the first number has {width}. Were leading zeros dropped?"
      )
    }

    if students.any(earlier => earlier.number == student.number) {
      fail row.problem("the number {student.number} is listed twice")
    }

    students.push(student)
  }

  Roster { students, width }
}

fn parse_student(row: Record) -> Student {
  [written, name, room] = row.cells else panic("three columns were selected")
  number =
    StudentNumber.of(written) else fail row.problem("expected a student number, in digits only")
  Student { number, name, room }
}
