import ./samples { columns, digits }

fn class_of(numbers: [Text]) -> Numbers { Numbers(6, numbers.map(number => digits(number))) }

fn slips_of(marks: Str) -> List<Slip> { class_of(["051379"]).slips(columns(marks), 0) }

test "each kind of slip is recognized" {
  expect slips_of("051379") == []
  expect slips_of("05_379") == [:in_column(2, :blank)]
  expect slips_of("05*379") == [:in_column(2, :double_mark)]
  expect slips_of("051389") == [:in_column(4, :wrong_digit)]
  expect slips_of("501379") == [:swapped(0)]
  expect slips_of("051397") == [:swapped(4)]
  expect slips_of("_05137") == [:shifted_right(0, 1)]
  expect slips_of("__0513") == [:shifted_right(0, 2)]
  expect slips_of("05_137") == [:shifted_right(2, 1)]
  expect slips_of("055137") == [:shifted_right(1, 1)]
  expect slips_of("51379_") == [:shifted_left(0, 1)]
  expect slips_of("05379_") == [:shifted_left(2, 1)]
  expect slips_of("1379__") == [:shifted_left(0, 2)]
}

test "a shift and a slip in a column are both recognized" {
  expect slips_of("_05*37") == [:shifted_right(0, 1), :in_column(3, :double_mark)]
}

test "the true number fits best, then a swap, then a wrong digit, then two" {
  fits = class_of(["051379", "015379", "051378", "451378"]).fits(columns("051379"))
  expect fits[1..].map(fit => fits[0] - fit) == [25, 30, 60]
}

test "a blank grid says nothing about anyone" {
  expect class_of(["051379", "888888"]).fits(columns("______")) == [0, 0]
}

test "a prefix that the whole class shares earns nothing" {
  class = class_of(List.filled_by(900, student => "270{student.zero_pad(3)}"))
  expect class.fits(columns("270___")).all(fit => fit == 0)
  expect class.fits(columns("270123"))[123] == 30
}

test "a clean number has no slips, and nobody fits it better" (own: [Digit; 6], other: [Digit; 6]) {
  class = Numbers(6, [copy own[..], copy other[..]])
  marks = columns(own[..].map(digit => "{digit}").join(""))
  fits = class.fits(marks)
  expect class.slips(marks, 0) == []
  expect if own == other { fits[0] == fits[1] } else { fits[0] >= fits[1] + 25 }
}
