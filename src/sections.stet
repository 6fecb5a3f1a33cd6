// Sorts the rows into the report's sections, and counts the matches for its top.
import ./attendance { Status }
import ./listings {
  are_unexplained, is_decided_absent, is_held, is_match, is_matched_sheet, is_matched_student,
  is_status, is_student, lists_sheet, lists_student,
}
import ./matching { Findings }
import ./rows { DecidedSheet, HeldSheet, Match, StudentRow }
import ./scope { Scope }

// A match across two rooms is listed in both, but it's in one's `match_count` for its sheet, and in
// the other's for its student.
pub data SheetSections {
  held: List<HeldSheet> = [],
  decided: List<DecidedSheet> = [],
  matched: List<Match> = [],
  match_count: Size,
}

pub data StudentSections {
  undecided: List<StudentRow> = [],
  likely_absent: List<StudentRow> = [],
  absent: List<StudentRow> = [],
  decided_absent: List<StudentRow> = [],
  unexplained: List<Text>,  // the labels for the warning above the absences
  match_count: Size,
}

spec fn SheetSections.times_labeled(self, label: Str) -> Int {
  @held.count(row => row.label == label)
    + @decided.count(row => row.label == label)
    + @matched.count(row => row.label == label)
}

spec fn SheetSections.times_numbered(self, number: Str) -> Int {
  @decided.count(row => row.has_number(number))
    + @matched.count(row => row.student.number == number)
}

spec fn StudentSections.times_numbered(self, number: Str) -> Int {
  times_in(@undecided, number)
    + times_in(@likely_absent, number)
    + times_in(@absent, number)
    + times_in(@decided_absent, number)
}

spec fn times_in(section: [StudentRow], number: Str) -> Int {
  section.count(row => row.student.number == number)
}

// These rows all have this status, so the section has no row for a student who has another.
spec fn all_have(findings: Findings, section: [StudentRow], status: Status) -> Bool {
  claim if result {
    every at, student in findings.roster.students {
      times_in(section, student.number) == 0 or is_status(findings, at, status)
    }
  }

  every row in section { row.is_true(findings) and row.status == status }
}

pub fn of_sheets(findings: Findings, scope: Scope) -> SheetSections {
  // Each sheet in the scope is listed once, and so is each student there who has a sheet. No others
  // are, but for their matches.
  claim every at, sheet in findings.scan.sheets {
    result.times_labeled(sheet.label) == Int(lists_sheet(findings, scope, at))
  }

  claim every at, student in findings.roster.students {
    result.times_numbered(student.number)
      == Int(findings.outcome.has_sheet(at) and lists_student(findings, scope, at))
  }

  // The matches and the held sheets are those of the outcome.
  claim every row in result.matched {
    is_match(findings, row.label, row.student.number, row.student.name)
  }

  claim every row in result.held { is_held(findings, row.label) }

  // What was decided by hand is listed as such, and so nowhere else.
  claim every row in result.decided { row.is_true(findings) }
  claim every at, sheet in findings.scan.sheets {
    result.decided.count(row => row.label == sheet.label)
      == Int(findings.decisions.sheets[at] is :decided(_) and lists_sheet(findings, scope, at))
  }

  // There's no other row, and just the scope's own sheets are counted as matched.
  claim result.held.size + result.decided.size + result.matched.size
    == range_list(0, findings.scan.sheets.size).count(at => lists_sheet(findings, scope, at))
  claim result.match_count
    == range_list(0, findings.scan.sheets.size).count(at => is_matched_sheet(findings, scope, at))

  var sections = SheetSections { match_count: count_matched_sheets(findings, scope) }
  listed = rows.of_sheets(findings, scope)
  for at, each in listed {
    invariant every sheet in findings.scan.sheets {
      sections.times_labeled(sheet.label) == listed[..at].count(row => row.has_label(sheet.label))
    }

    invariant every student in findings.roster.students {
      sections.times_numbered(student.number)
        == listed[..at].count(row => row.has_number(student.number))
    }

    match each {
      :held(row) => sections.held.push(row)
      :decided(row) => sections.decided.push(row)
      :matched(row) => sections.matched.push(row)
    }
  }

  sections
}

pub fn of_students(findings: Findings, scope: Scope) -> StudentSections {
  // Each student in the scope who has no sheet is listed once, and no others are.
  claim every at, student in findings.roster.students {
    result.times_numbered(student.number)
      == Int(not findings.outcome.has_sheet(at) and scope.covers(student.room))
  }

  claim every row in result.undecided
      + result.likely_absent
      + result.absent
      + result.decided_absent {
    is_student(findings, row.student.number, row.student.name)
  }

  // The absences are those of the outcome, and those decided by hand are listed as such.
  claim every at, student in findings.roster.students {
    times_in(result.absent, student.number) == Int(
      findings.outcome.absent.has(at)
        and not findings.decisions.is_absent(at)
        and scope.covers(student.room)
    )
  }

  claim every at, student in findings.roster.students {
    times_in(result.decided_absent, student.number)
      == Int(findings.decisions.is_absent(at) and scope.covers(student.room))
  }

  claim every row in result.decided_absent {
    is_decided_absent(findings, row.student.number, row.overrules)
  }

  // The warning has the labels of just the unexplained sheets, whatever the scope. Its own come
  // first, so they're the last to be cut off.
  claim are_unexplained(findings, scope, result.unexplained)

  // Just the scope's own students are counted as matched.
  claim result.match_count == range_list(0, findings.roster.students.size)
    .count(at => is_matched_student(findings, scope, at))

  var sections = StudentSections {
    unexplained: attendance.unexplained_labels(findings, scope),
    match_count: count_matched_students(findings, scope),
  }

  listed = rows.of_students(findings, scope)
  for done, row in listed {
    invariant every student in findings.roster.students {
      sections.times_numbered(student.number) == times_in(listed[..done], student.number)
    }

    invariant all_have(findings, sections.undecided, :undecided)
    invariant all_have(findings, sections.likely_absent, :likely_absent)
    invariant all_have(findings, sections.absent, :absent)
    invariant all_have(findings, sections.decided_absent, :decided_absent)

    match row.status {
      :undecided => sections.undecided.push(row)
      :likely_absent => sections.likely_absent.push(row)
      :absent => sections.absent.push(row)
      :decided_absent => sections.decided_absent.push(row)
      :matched => {}  // A student who has a sheet is on its row.
    }
  }

  sections
}

// Between them, the sections list each student in the scope once, and no others but for matches.
pub proof fn each_student_is_listed_once(findings: Findings, scope: Scope) {
  claim if of_sheets(findings, scope) returns sheets
      and of_students(findings, scope) returns students {
    every at, student in findings.roster.students {
      sheets.times_numbered(student.number) + students.times_numbered(student.number)
        == Int(lists_student(findings, scope, at))
    }
  }
}

fn count_matched_sheets(findings: Findings, scope: Scope) -> Size {
  claim result
    == range_list(0, findings.scan.sheets.size).count(at => is_matched_sheet(findings, scope, at))

  var count = 0
  for at, sheet in findings.scan.sheets {
    invariant count == range_list(0, at).count(each => is_matched_sheet(findings, scope, each))

    if findings.outcome.verdicts[at].owner() is not none and scope.covers(sheet.room) { count += 1 }
  }

  count
}

fn count_matched_students(findings: Findings, scope: Scope) -> Size {
  claim result == range_list(0, findings.roster.students.size)
    .count(at => is_matched_student(findings, scope, at))

  var count = 0
  for at, student in findings.roster.students {
    invariant count == range_list(0, at).count(each => is_matched_student(findings, scope, each))

    if findings.outcome.has_sheet(at) and scope.covers(student.room) { count += 1 }
  }

  count
}
