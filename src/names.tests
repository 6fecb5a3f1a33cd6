fn fit(seen: Str, name: Str) -> Int { Name(name).fit(read(seen) else panic("it has a letter")) }

test "case, accents, spacing and the order of names don't count" {
  seen = each("José de la Peña", "DE LA PENA, JOSE", "DELAPENAJOSE", "jo se dela-pena")
  expect fit(seen, "José de la Peña") == 60
}

test "letters that a form has no bubble for match their plain spellings" {
  expect fit("SOREN OBRIEN", "Søren O’Brien") == 55
  expect fit("LUKASZ GROSS", "Łukasz Groß") == 55
}

test "names in other scripts are compared too" {
  expect fit("王 小明", "王小明") == 15
  expect fit("ИВАН", "Иван") == 20
}

test "an unread letter earns nothing, and a wrong, added or missing one costs" {
  expect fit("JOHN SMITH", "John Smith") == 45
  expect fit(each("JOHN SM?TH", "JOHN SM1TH"), "John Smith") == 40
  expect fit(each("JOHN SMYTH", "JOHN SMTH"), "John Smith") == 28
  expect fit("JOHN SMIITH", "John Smith") == 33
}

test "initials, cut-off words and a missing middle name cost little" {
  expect fit("SMITH J", "John Smith") == 27
  expect fit("JOHN SMI", "John Smith") == 32
  expect fit("JOHN SMITH", "John Paul Smith") == 42
}

test "dots are skipped, and an unreadable speck costs little" {
  expect fit("J. SMITH", "John Smith") == 27
  expect fit("JOHN SMITH JR.", "John Smith Jr") == 55
  expect fit("JOHN SMITH?", "John Smith") == 42
}

test "a name may begin at any of its first or last four words" {
  words = "aa bb cc dd ee ff gg hh ii".words().list()
  first = each(0..9)
  is_whole_fit = fit((words[first..] + words[..first]).join(" "), words.join(" ")) == 90
  expect is_whole_fit == (first != 4)
}

test "a nickname does less harm than a wholly different name" {
  expect fit("PEGGY SMITH", "Margaret Smith") == -16
  expect fit("PEGGY JONES", "Margaret Smith") == -132
}

test "a word on the roster is used only once" {
  expect fit("LI LI", "Li Wang") < 0 < fit("LI LI", "Li Li")
}

test "a name with no letter read is no name" { expect read(each("", " ", "??? ??", "-")) is none }

test "a name of thousands of letters and hundreds of words is compared in good time" {
  long = "Z_0_:@z-".repeat(750)
  expect fit(long, long) == 1500 * 5
}

type ShortText = Text where it.size <= 200

test "no name fits a reading better than its own spelling" (seen: ShortText, other: ShortText) {
  if read(seen) is some(reading) { expect Name(seen).fit(reading) >= Name(other).fit(reading) }
}
