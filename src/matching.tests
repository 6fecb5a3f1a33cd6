import random
import ./samples { least_safe_margin }

// For each sheet, its student's given name, or else its candidates in the roster's order. These
// outcomes are promised from a margin of 20, so that's tried as well as the default.
fn outcome(lines: [Text], decisions: [Text] = []) -> List<Text> {
  findings = samples.decided(lines, decisions, each(least_safe_margin, default_margin))
  given_names = findings.roster.students.map(student => Text(student.name.cut(' ').0))
  findings.outcome.verdicts.map(verdict => match verdict {
    :matched(student) => given_names[student]
    :held(found) => {
      owners =
        found.map(each => if each.owner is some(student) { given_names[student] } else { "nobody" })
      "held: {owners.join(" ")}"
    }
    :decided(some(student)) => "by hand: {given_names[student]}"
    :decided(none) => "set aside"
  })
}

test "one slip in a number is mended, even with no name" {
  marks = each("72_438", "7*9438", "792438", "_72943", "29438_", "729488")
  expect outcome(["p1,{marks},,102"]) == ["Eve"]
}

test "a partly read name is enough when the number is blank" {
  expect outcome(["p1,______,TAN?KA E,"]) == ["Eve"]
}

test "a blank column that leaves two students is settled by the other's sheet" {
  expect outcome(["p1,84620_,,102"]) == ["held: Cy Di"]
  expect outcome(["p1,84620_,,102", "p2,846201,,102"]) == ["Di", "Cy"]
}

test "a swap that spells a classmate's number is settled by the names" {
  expect outcome(["p1,301579,ANN LEE,101", "p2,301579,BO OKAFOR,101"]) == ["Ann", "Bo"]
}

test "two sheets with the same valid number and no names are both held" {
  expect outcome(["p1,301579,,101", "p2,301579,,101"])
    .all(each => each.starts_with("held") and each.contains("Ann Bo"))
}

test "a valid number is held if the name is another student's, or a stranger's" {
  expect outcome(["p1,729438,BO OKAFOR,"]) == ["held: nobody Bo Eve"]
  expect outcome(["p1,729438,ANN LEE,102", "p2,305179,ANN LEE,101"]) == ["held: nobody Eve", "Ann"]
  expect outcome(["p1,729438,MAX POWER,102"]) == ["held: nobody Eve"]
}

test "a nickname doesn't hold a sheet with a valid number" {
  expect outcome(["p1,729438,KIKI TANAKA,102"]) == ["Eve"]
}

test "the wrong room alone doesn't hold a sheet" { expect outcome(["p1,729438,,101"]) == ["Eve"] }

test "an empty sheet isn't given to the last student left" {
  expect outcome(["a,305179,,", "b,301579,,", "c,846201,,", "d,846202,,", "e,______,,102"])
    == ["Ann", "Bo", "Cy", "Di", "held: nobody Eve"]
}

test "a sheet that was scanned twice is held both times" {
  expect outcome(["p1,729438,EVE TANAKA,102", "p2,729438,EVE TANAKA,102"])
    == ["held: nobody Eve", "held: nobody Eve"]
}

test "setting a second scan aside settles the first" {
  expect outcome(["p1,729438,EVE TANAKA,102", "p2,729438,EVE TANAKA,102"], ["set aside,p1,"])
    == ["set aside", "Eve"]
}

test "a decision stands though the name and the number conflict, and takes its student" {
  expect outcome(["p1,305179,ANN LEE,101", "p2,729438,EVE TANAKA,102"], ["match,p1,729438"])
    == ["by hand: Eve", "held: nobody"]
}

test "an empty sheet isn't given to the last student whom the decisions leave" {
  absences = ["305179", "301579", "846201", "846202"].map(number => "absent,,{number}")
  expect outcome(["p1,______,,102"], absences) == ["held: nobody Eve"]
}

test "an unrelated number isn't matched by its last digits, where the class shares the first" {
  numbers = List.filled_by(400, at => "270{at.zero_pad(3)}")
  class_list = "number,name\n" + numbers.map(number => "{number},\n").join("")
  var lines = numbers.map(number => "p{number},{number},,")
  lines[123] = "stranger,555123,,"
  lines[256] = "careless,260256,,"
  sheets = samples.scan_csv(lines)
  margin = each(least_safe_margin, default_margin)
  found = samples.from_files(class_list, sheets, margin).outcome.verdicts
  expect found[123] is :held(_)

  // One wrong digit among the shared ones is still mended.
  expect found[256] == :matched(256)
}

// Only the first student sat the exam, and their sheet bears the second one's number.
fn expect_held_for_both(students: [Text], line: Str) {
  class_list = "number,name,room\n{students.join("\n")}"
  sheets = samples.scan_csv([line])
  Outcome { verdicts, absent } = samples.from_files(class_list, sheets).outcome
  expect verdicts[0] is :held(_) and absent == []
}

test "swapping two digits never makes a student absent, whoever in their room it spells" (
  seed: u32,
) {
  var rng = random.new(seed)
  var digits = List.filled_by(6, _ => rng.below(10))
  column = rng.below(5)
  digits[column + 1] = (digits[column] + 1 + rng.below(9)) % 10
  meant = digits.map(digit => "{digit}").join("")
  digits.swap(column, column + 1)
  marked = digits.map(digit => "{digit}").join("")
  expect_held_for_both(
    ["{meant},Ann Lee,101", "{marked},Bo Okafor,101"],
    "p1,{marked},,{each("", "101")}",
  )
}

fn random_word(edit rng: random.Rng, letters: Str, size: Size) -> Text {
  List.filled_by(size, _ => "{Char(letters[rng.below(letters.size)])}").join("")
}

// A given name that's shorter, or is like the relative's, can pass for a misreading of theirs.
// README.md gives that as a limit.
test "a relative's number never makes a student absent, if their own name is plain to see" (
  seed: u32,
) {
  var rng = random.new(seed)
  given = random_word(edit rng, "ABCDEFGH", 4 + rng.below(8))
  other_given = random_word(edit rng, "IJKLMNOP", 2 + rng.below(10))
  family = random_word(edit rng, "QRSTUVWXYZ", 2 + rng.below(12))
  expect_held_for_both(
    ["417730,{given} {family},101", "583967,{other_given} {family},101"],
    "p1,583967,{each("{given} {family}", "{family} {given}")},{each("", "101")}",
  )
}
