// Gives out all the sheets together, so that the total weight of the evidence is greatest. Sheets
// and students are known here only by their positions.
import graph

// The student who gets a sheet, or none if it goes to nobody on the roster.
pub type Owner = Size?

// A row for each sheet and a column for each student, with the points that the sheet earns by
// going to that student. A sheet that goes to nobody earns 0.
pub type Weights { pub readonly rows: List<List<i16>>, pub readonly student_count: Size }
  claim every row in @rows { row.size == @student_count }

pub fn Weights.new(take rows: List<List<i16>>, student_count: Size) -> Weights {
  require rows.all(row => row.size == student_count)
  claim result.rows == old rows and result.student_count == student_count

  Weights { rows, student_count }
}

pub fn Weights.points(self, sheet: Size, owner: Owner) -> Int {
  require sheet < @rows.size

  if owner is some(student) { @rows[sheet][student] } else { 0 }
}

pub spec fn Weights.knows(self, owner: Owner) -> Bool {
  if owner is some(student) { student < @student_count }
}

// Each sheet has one entry, and no student is in two of them.
pub spec fn is_assignment(weights: Weights, owners: [Owner]) -> Bool {
  owners.size == weights.rows.size and is_one_to_one(owners, weights.student_count)
}

pub spec fn is_one_to_one(owners: [Owner], student_count: Int) -> Bool {
  every sheet in 0..owners.size {
    if owners[sheet] is some(student) {
      student < student_count and every other in 0..sheet { owners[other] != owners[sheet] }
    }
  }
}

// The points that a sheet with this row earns by going to this owner.
pub spec fn earned(row: [i16], owner: Owner) -> Int {
  if owner is some(student) and student < row.size { row[student] } else { 0 }
}

// The points that an assignment earns in all.
pub spec fn total(rows: [List<i16>], owners: [Owner]) -> Int {
  if owners.size == 0 or owners.size > rows.size { return 0 }
  last = owners.size - 1
  total(rows, owners[..last]) + earned(rows[last], owners[last])
}

pub proof fn moving_changes_total(weights: Weights, owners: [Owner], sheet: Size, owner: Owner) {
  require sheet < owners.size <= weights.rows.size
  claim total(weights.rows, owners.with_item_at(sheet, owner))
    == total(weights.rows, owners)
      - earned(weights.rows[sheet], owners[sheet])
      + earned(weights.rows[sheet], owner)
}

// No assignment earns more than this many points.
pub spec fn is_unbeaten(weights: Weights, points: Int) -> Bool {
  every owners: [Owner] {
    if is_assignment(weights, owners) { total(weights.rows, owners) <= points }
  }
}

// Some assignment gives this sheet to this owner, and earns at least this many points.
pub spec fn is_reached(weights: Weights, sheet: Size, owner: Owner, points: Int) -> Bool {
  any owners: [Owner] {
    is_assignment(weights, owners)
      and sheet < owners.size
      and owners[sheet] == owner
      and total(weights.rows, owners) >= points
  }
}

// Returns each sheet's owner in an assignment with the greatest total.
pub fn best_assignment(weights: Weights) -> List<Owner> {
  claim is_assignment(weights, result)

  var owners = List<Owner>(), is_taken = List.filled(weights.student_count, false)
  for sheet, column in cheapest_columns(weights) {
    invariant every owner in owners {
      if owner is some(student) { is_taken[student] }
    }

    if column is some(student) and weights.rows[sheet][student] > 0 {
      if is_taken[student] { panic("the solver gives a student at most one sheet") }
      is_taken[student] = true
      owners.push(Size(student))
    } else {
      owners.push(none)
    }
  }

  owners
}

// The solver pairs up as many as it can. So a pair that earns nothing or less is priced as if the
// sheet went to nobody, and the caller drops it.
fn cheapest_columns(weights: Weights) -> List<u32?> {
  claim result.size == weights.rows.size

  var costs = List<u32>()
  for row in weights.rows {
    for points in row { costs.push(u32(i16.max_value() - max(points, 0))) }
  }

  graph.min_cost_assignment(weights.rows.size, weights.student_count, costs)
}
