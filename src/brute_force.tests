// A slow model for small classes, which tries every assignment.
import random
import ./assignment { Owner, Weights }
import ./candidates { Candidate, Margin }
import ./decisions { Decisions }

pub type SmallCount = Int where 0 <= it <= 5

// Weights from a narrow range, so that ties and close calls are common.
pub fn random_weights(sheets: SmallCount, students: SmallCount, seed: u32) -> Weights {
  var rng = random.new(seed)
  rows = List.filled_by(sheets, _ => List.filled_by(students, _ => i16(rng.between(-6, 12))))
  Weights(rows, students)
}

pub fn all_assignments(weights: Weights) -> List<List<Owner>> {
  var found: List<List<Owner>> = [[]]
  for _ in weights.rows {
    var longer = List<List<Owner>>()
    for start in found {
      longer.push(extended(start, none))
      for student in 0..weights.student_count {
        if not start.has(student) { longer.push(extended(start, student)) }
      }
    }

    found = longer
  }

  found
}

fn extended(take owners: List<Owner>, owner: Owner) -> List<Owner> {
  owners.push(owner)
  owners
}

pub fn total_of(weights: Weights, owners: [Owner]) -> Int {
  var sum = 0
  for sheet, owner in owners {
    if owner is some(student) { sum += weights.rows[sheet][student] }
  }

  sum
}

pub fn greatest_total(weights: Weights) -> Int { greatest_among(weights, all_assignments(weights)) }

pub fn greatest_among(weights: Weights, assignments: [List<Owner>]) -> Int {
  assignments.map(owners => total_of(weights, owners)).max()
    else panic("every open sheet can go to nobody")
}

// For a sheet and an owner, how far behind the best assignment it is to pair them.
pub type Gaps = Map<(Int, Owner), Int>

// Has just the pairs that one of these assignments makes within the margin.
pub fn least_behind(weights: Weights, assignments: [List<Owner>], margin: Margin) -> Gaps {
  greatest = greatest_among(weights, assignments)
  var gaps: Gaps = Map()
  for owners in assignments {
    behind = greatest - total_of(weights, owners)
    if behind > margin { continue }
    for sheet, owner in owners {
      edit least = gaps.get_or_insert((sheet, owner), behind)
      least = min(least, behind)
    }
  }

  gaps
}

// The program's answer, in the same form.
pub fn gaps_of(by_sheet: [List<Candidate>]) -> Gaps {
  var gaps: Gaps = Map()
  for sheet, found in by_sheet {
    for candidate in found { gaps[(sheet, candidate.owner)] = candidate.behind }
  }

  gaps
}

// A row of the instructor's decisions: a match if it has both, and else a sheet that's set aside or
// a student who's absent.
pub data Row { sheet: Size?, student: Size? }

// No two rows name the same sheet or student.
pub fn random_rows(sheets: Size, students: Size, seed: u32) -> List<Row> {
  var rng = random.new(seed)
  var sheets_left = List.filled_by(sheets, at => Size(at))
  var students_left = List.filled_by(students, at => Size(at))
  rng.shuffle(edit sheets_left)
  rng.shuffle(edit students_left)
  var rows = List<Row>()
  for _ in 0..rng.below(5) {
    kind = rng.below(3)
    sheet = if kind == 0 { none } else { sheets_left.pop() }
    student = if kind == 1 { none } else { students_left.pop() }
    if sheet is not none or student is not none { rows.push(Row { sheet, student }) }
  }

  rows
}

pub fn decisions_for(weights: Weights, rows: [Row]) -> Decisions {
  var decisions = Decisions(weights.rows.size, weights.student_count)
  for row in rows { decisions.add(row.sheet, row.student) }
  decisions
}

pub fn obeying(weights: Weights, rows: [Row]) -> List<List<Owner>> {
  all_assignments(weights).filter(owners => rows.all(row => {
    if row.sheet is some(sheet) {
      owners[sheet] == row.student
    } else {
      not owners.has(row.student)
    }
  }))
}
