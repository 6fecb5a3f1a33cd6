// A slow model for small classes, which tries every assignment.
import random
import ./assignment { Owner, Weights }

pub type SmallCount = Int where 0 <= it <= 5

// Weights from a narrow range, so that ties and close calls are common.
pub fn random_weights(sheets: SmallCount, students: SmallCount, seed: u32) -> Weights {
  var rng = random.new(seed)
  rows = List.filled_by(sheets, _ => List.filled_by(students, _ => i16(rng.between(-6, 12))))
  Weights(rows, students)
}

pub fn all_assignments(weights: Weights) -> List<List<Owner>> {
  var found: List<List<Owner>> = [[]]
  for _ in weights.rows {
    var longer = List<List<Owner>>()
    for start in found {
      longer.push(extended(start, none))
      for student in 0..weights.student_count {
        if not start.has(student) { longer.push(extended(start, student)) }
      }
    }

    found = longer
  }

  found
}

fn extended(take owners: List<Owner>, owner: Owner) -> List<Owner> {
  owners.push(owner)
  owners
}

pub fn total_of(weights: Weights, owners: [Owner]) -> Int {
  var sum = 0
  for sheet, owner in owners {
    if owner is some(student) { sum += weights.rows[sheet][student] }
  }

  sum
}

pub fn greatest_total(weights: Weights) -> Int {
  all_assignments(weights).map(owners => total_of(weights, owners)).max()
    else panic("every sheet can go to nobody")
}
