// One column of the number grid: ten bubbles, for the digits 0 to 9.
//
// A penalty says how unlikely some marks are. Each 10 points make them ten times less likely.

pub type Digit = Int where 0 <= it <= 9

// What the scanner measured, from white to black.
pub type Darkness = Int where 0 <= it <= 100

// How surely a bubble was filled on purpose, in percent.
type Strength = Int where 0 <= it <= 100

// Paper is lighter than this, so a bubble that's this dark has been filled.
const half_black = 50

// Smudges are up to this much darker than the paper.
const smudge = 15

// A bubble that's this much darker than a smudge is a full mark, unless another is darker still.
const full_mark = 40

// A bubble is described as marked from this strength up. The penalties have no such threshold.
const marked = 50

const blank_penalty = 18
const double_mark_penalty = 20
const wrong_digit_penalty = 30
const stray_mark_penalty = 15

pub type Column { strengths: [Strength; 10] }

pub table Slip | words: Str {
  blank        | "blank"
  faint        | "faint mark"
  double_mark  | "double mark"
  wrong_digit  | "wrong digit"
}

// The lightest bubble stands for the paper, so gray paper doesn't count as marks. A column in which
// no paper shows was struck out, and is blank.
pub fn Column.new(readings: [Darkness; 10]) -> Column {
  // If all ten are at least half black, no digit is marked or favored, however uneven they are.
  claim if every reading in readings { reading >= 50 } {
    result.is_unmarked() and every digit in 0..10 { result.penalty(digit) == 18 }
  }

  var lightest = 100, darkest = 0
  for reading in readings {
    lightest = min(lightest, reading)
    darkest = max(darkest, reading)
  }

  if lightest >= half_black { return Column { strengths: [0; 10] } }

  threshold = lightest + smudge
  full = max(darkest - threshold, full_mark)
  var strengths: [Strength; 10] = [0; 10]
  for digit, reading in readings { strengths[digit] = max(reading - threshold, 0) * 100 / full }
  Column { strengths }
}

// The penalty if the student meant this digit. It blends the four clear cases, by how strongly the
// digit and its strongest rival are marked, so a faint mark or an erasure counts in part.
pub fn Column.penalty(self, digit: Digit) -> Int {
  own = @strengths[digit]
  other = @strongest_except(digit)
  blend = blank_penalty * (100 - own) * (100 - other)
    + double_mark_penalty * own * other
    + wrong_digit_penalty * (100 - own) * other
  (blend + 5000) / 10_000
}

// The penalty if the number was shifted past this column, so that it has no digit to hold.
pub fn Column.spare_penalty(self) -> Int {
  stray_mark_penalty * max(@strengths[0], @strongest_except(0)) / 100
}

// What went wrong here, if the student meant this digit.
pub fn Column.slip(self, digit: Digit) -> Slip? {
  own = @strengths[digit]
  other = @strongest_except(digit)
  if own >= marked {
    return if other >= marked { :double_mark } else { none }
  }

  if own > other { :faint } else if other >= marked { :wrong_digit } else { :blank }
}

pub fn Column.is_unmarked(self) -> Bool { @strengths.all(strength => strength < marked) }

// The marked digit, or _ if there's none and * if there are several.
pub fn Column.symbol(self) -> Text {
  digit = @strengths.find_where(strength => strength >= marked) else return "_"
  if @strongest_except(digit) >= marked { "*" } else { "{digit}" }
}

fn Column.strongest_except(self, digit: Digit) -> Strength {
  var strongest: Strength = 0
  for other, strength in @strengths {
    if other != digit { strongest = max(strongest, strength) }
  }

  strongest
}
