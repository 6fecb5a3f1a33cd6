// What the instructor decided by hand. The rulings are kept by position, so the order they were
// made in is forgotten.
import ./assignment { Owner, Weights, is_assignment }

// A sheet that's set aside is given to nobody.
pub type Ruling = open | given(Owner)

// `sheets` has an item for each sheet, and `is_decided` for each student. A decided student who was
// given no sheet is absent.
pub type Rulings { pub readonly sheets: List<Ruling>, pub readonly is_decided: List<Bool> }
  // Whoever is given a sheet is decided, and is given no other.
  claim every sheet, ruling in @sheets {
    if ruling is :given(some(student)) {
      student < @is_decided.size
        and @is_decided[student]
        and every other in 0..sheet { @sheets[other] != ruling }
    }
  }

pub spec fn Rulings.fits(self, sheet_count: Int, student_count: Int) -> Bool {
  @sheets.size == sheet_count and @is_decided.size == student_count
}

pub spec fn Rulings.is_blank(self) -> Bool {
  (every ruling in @sheets { ruling is :open }) and not @is_decided.has(true)
}

pub spec fn Rulings.is_absent(self, student: Size) -> Bool {
  student < @is_decided.size and @is_decided[student] and not @sheets.has(:given(student))
}

pub fn Rulings.new(sheet_count: Size, student_count: Size) -> Rulings {
  claim result.fits(sheet_count, student_count) and result.is_blank()

  Rulings {
    sheets: List.filled(sheet_count, Ruling.open),
    is_decided: List.filled(student_count, false),
  }
}

// Both make a match. A sheet by itself is set aside, and a student by themselves is absent.
pub fn Rulings.add(edit self, sheet: Size?, student: Size?) {
  require if sheet is some(at) { @sheets[at] is :open }
  require @is_free(student)

  if student is some(at) { @is_decided[at] = true }
  if sheet is some(at) { @sheets[at] = :given(student) }
}

// Whether an open sheet may go to this owner.
pub fn Rulings.is_free(self, owner: Owner) -> Bool {
  if owner is some(student) { not @is_decided[student] } else { true }
}

// A decided sheet goes where it was given, and no other sheet goes to a decided student.
pub spec fn Rulings.permits(self, sheet: Int, owner: Owner) -> Bool {
  0 <= sheet < @sheets.size and match @sheets[sheet] {
    :given(chosen) => owner == chosen
    :open => if owner is some(student) { student < @is_decided.size and not @is_decided[student] }
  }
}

// This is an assignment, and it obeys every ruling.
pub spec fn obeys(weights: Weights, rulings: Rulings, owners: [Owner]) -> Bool {
  is_assignment(weights, owners) and every sheet, owner in owners { rulings.permits(sheet, owner) }
}
