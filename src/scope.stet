// Which sheets and students the output is about. The whole class is always matched first.
import unicode
import ./evidence
import ./matching { Findings }
import ./roster { Roster }
import ./scan { Scan }

// The room is as it was typed.
pub type Scope = whole_class | room(Text)

// Whether this takes in a sheet or a student who has this room.
pub fn Scope.covers(self, room: Str) -> Bool {
  claim if self is :whole_class { result }
  claim if self is :room(typed) {
    if room.is_empty() or room.has('?') {
      not result
    } else if unicode.trim(typed) == room {
      result
    }
  }

  match self {
    :whole_class => true
    // It's trimmed as the cells are, or a blank would pass for room 0.
    :room(typed) => evidence.is_same_room(unicode.trim(typed), room)
  }
}

pub fn Scope.is_empty(self, roster: Roster, scan: Scan) -> Bool {
  not roster.students.any(student => @covers(student.room))
    and not scan.sheets.any(sheet => @covers(sheet.room))
}

// A student who has a sheet is listed on its row, so both of their rooms have to show that row.
pub fn Scope.shows_sheet(self, findings: Findings, sheet: Size) -> Bool {
  require sheet < findings.scan.sheets.size

  @covers(findings.scan.sheets[sheet].room)
    or (findings.outcome.verdicts[sheet].owner() is some(student)
      and @covers(findings.roster.students[student].room))
}
