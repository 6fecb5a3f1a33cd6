import random
import ./samples { columns, digits }

fn class_of(numbers: [Text]) -> Numbers { Numbers(6, numbers.map(number => digits(number))) }

fn slips_of(marks: Str) -> List<Slip> { class_of(["051379"]).slips(columns(marks), 0) }

test "each kind of slip is recognized" {
  expect slips_of("051379") == []
  expect slips_of("05_379") == [:in_column(2, :blank)]
  expect slips_of("05*379") == [:in_column(2, :double_mark)]
  expect slips_of("051389") == [:in_column(4, :wrong_digit)]
  expect slips_of("501379") == [:swapped(0)]
  expect slips_of("051397") == [:swapped(4)]
  expect slips_of("_05137") == [:shifted_right(0, 1)]
  expect slips_of("__0513") == [:shifted_right(0, 2)]
  expect slips_of("05_137") == [:shifted_right(2, 1)]
  expect slips_of("055137") == [:shifted_right(1, 1)]
  expect slips_of("51379_") == [:shifted_left(0, 1)]
  expect slips_of("05379_") == [:shifted_left(2, 1)]
  expect slips_of("1379__") == [:shifted_left(0, 2)]
}

test "a shift and a slip in a column are both recognized" {
  expect slips_of("_05*37") == [:shifted_right(0, 1), :in_column(3, :double_mark)]
}

test "the true number fits best, then a swap, then a wrong digit, then two" {
  fits = class_of(["051379", "015379", "051378", "451378"]).fits(columns("051379"))
  expect fits[1..].map(fit => fits[0] - fit) == [25, 30, 60]
}

test "a blank grid says nothing about anyone" {
  expect class_of(["051379", "888888"]).fits(columns("______")) == [0, 0]
}

test "a prefix that the whole class shares earns nothing" {
  class = class_of(List.filled_by(900, student => "270{student.zero_pad(3)}"))
  expect class.fits(columns("270___")).all(fit => fit == 0)
  expect class.fits(columns("270123"))[123] == 30
}

test "a clean number has no slips, and nobody fits it better" (own: [Digit; 6], other: [Digit; 6]) {
  class = Numbers(6, [copy own[..], copy other[..]])
  marks = columns(own[..].map(digit => "{digit}").join(""))
  fits = class.fits(marks)
  expect class.slips(marks, 0) == []
  expect if own == other { fits[0] == fits[1] } else { fits[0] >= fits[1] + 25 }
}

// The model has the points from README.md and the shifts from NOTES.md. A way to write a number is
// its penalty and what each column is then meant to hold, which is - for nothing.
fn ways_to_write(number: Str) -> List<(Int, Text)> {
  var ways: List<(Int, Text)> = [(0, number)]
  size = number.size
  for at in 0..size - 1 {
    (before, here, next) = (number[..at], number[at..at + 1], number[at + 1..at + 2])
    shift = if at == 0 { 25 } else { 28 }
    ways.push((25, "{before}{next}{here}{number[at + 2..]}"))
    ways.push((shift, "{before}-{number[at..size - 1]}"))
    ways.push((shift, "{before}{number[at + 1..]}-"))
  }

  if size > 2 {
    ways.append([(38, "--{number[..size - 2]}"), (38, "{number[2..]}--")])
  }

  ways
}

fn model_penalty(meant: u8, mark: u8) -> Int {
  if meant == '-' {
    return if mark == '_' { 0 } else { 15 }
  }

  match mark {
    '_' => 18
    '*' => if meant is '1' | '2' { 20 } else { 30 }
    else => if mark == meant { 0 } else { 30 }
  }
}

// A stranger's digit is like the class's at that position, with each digit counted once more.
fn model_stranger_penalty(class: [Text], position: Size, mark: u8) -> Int {
  pool = class.map(number => number[position]) + copy "0123456789".bytes
  var chance = 0.0
  for digit in pool {
    chance += F64(10).pow(F64(model_penalty(digit, mark)) / -10.0)
  }

  (-10.0 * (chance / F64(pool.size)).log10()).round().to_int() else panic("it's finite")
}

fn least_penalty(number: Str, marks: Str, penalty_of: fn(u8, u8) -> Int) -> Int {
  var least = Int.max_value()
  for (start, meant) in ways_to_write(number) {
    var penalty = start
    for column, mark in marks.bytes { penalty += penalty_of(meant[column], mark) }
    least = min(least, penalty)
  }

  least
}

// Letters stand for a stranger's digits. With no class to go by, all ten are equally likely.
fn least_stranger_penalty(class: [Text], marks: Str) -> Int {
  least_penalty("abcdefg"[..marks.size], marks, (meant, mark) => {
    if meant == '-' { return model_penalty(meant, mark) }
    model_stranger_penalty(class, meant - 'a', mark)
  })
}

// With few digits to choose from, the slips often spell each other's numbers.
test "the fits agree with a plain model" (seed: u32) {
  var rng = random.new(seed)
  for width in 1..=7 {
    class = List.filled_by(30, _ => List.filled_by(width, at => "{at % 2 + rng.below(3)}").join(""))
    marks = List.filled_by(width, _ => Text(["0", "1", "2", "3", "_", "*"][rng.below(6)])).join("")

    stranger = min(least_stranger_penalty(class, marks), 10 + least_stranger_penalty([], marks))
    expect Numbers(width, class.map(number => digits(number))).fits(columns(marks))
      == class.map(number => stranger - least_penalty(number, marks, model_penalty))
  }
}

test "a blank grid earns nothing, whatever the class" (numbers: List<[Digit; 6]>) {
  class = Numbers(6, numbers.map(number => copy number[..]))
  expect class.fits(columns("______")).all(fit => fit == 0)
}

fn is_mostly_right(number: Str, marks: Str) -> Bool {
  ways_to_write(number).any(((_, meant)) => {
    var lead = 0
    for column, mark in marks.bytes {
      if mark != '_' and meant[column] != '-' {
        lead += if mark == meant[column] { 1 } else { -1 }
      }
    }

    lead > 0
  })
}

// The model above shares any mistake in the rules, so this says what they must never allow. Each
// column of the class has one, two or all ten digits, as a year, a campus or a serial number would.
test "a number earns points only if most of its marked digits are the student's" (seed: u32) {
  var rng = random.new(seed)
  width = 1 + rng.below(8)
  variety = List.filled_by(width, _ => [1, 2, 10][rng.below(3)])
  class =
    List.filled_by(1 + rng.below(900), _ => { variety.map(count => "{rng.below(count)}").join("") })

  // The marks are a student's number, with any of its columns changed.
  marks = class[0].bytes
    .map(digit => {
      "{Char(if rng.below(2) == 0 { digit } else { "0123456789_"[rng.below(11)] })}"
    })
    .join("")
  fits = Numbers(width, class.map(number => digits(number))).fits(columns(marks))
  for student, number in class {
    if fits[student] > 0 { expect is_mostly_right(number, marks) }
  }
}
