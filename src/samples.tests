// Builds test data from short descriptions.
import ./bubbles { Column, Darkness, Digit }

pub fn digits(number: Str) -> List<Digit> { number.bytes.map(byte => Digit(byte - '0')) }

// Each character is a column: a digit is a clean mark, _ is a blank, and * marks both 1 and 2.
pub fn readings(marks: Str) -> List<[Darkness; 10]> {
  marks.bytes.map(mark => {
    var column: [Darkness; 10] = [4; 10]
    match mark {
      '_' => {}
      '*' => for digit in [1, 2] { column[digit] = 90 }
      else => column[mark - '0'] = 90
    }

    column
  })
}

pub fn columns(marks: Str) -> List<Column> { readings(marks).map(column => Column(column)) }
