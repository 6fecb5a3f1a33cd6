// Weighs how well each sheet fits each student. Each 10 points multiply by ten the odds that the
// sheet is this student's, and not that of someone who's missing from the roster.
import unicode
import ./names { Name }
import ./numbers { Numbers }
import ./roster { Roster }
import ./scan { Sheet }

// Most students on a roster do sit the exam.
const enrolled_points = 10

// A number or a name can be wrong in ways that no slip explains, as when a student copies a
// friend's number. So neither counts for more than `strongest`, or for less than `contradiction`.
const strongest = 40
const contradiction = -35

pub type Points = i16 where contradiction <= it <= strongest

pub table RoomFit | points: i16 {
  same            | 3
  unknown         | 0
  different       | -10
}

pub data Evidence { number: Points, name: Points, room: RoomFit }

pub fn contradicts(points: Points) -> Bool {
  claim result == (points <= -35)

  points == contradiction
}

// The sum, as README.md gives it.
pub spec fn Evidence.sum(self) -> Int {
  10 + @number + @name + match @room {
    :same => 3
    :unknown => 0
    :different => -10
  }
}

pub fn Evidence.weight(self) -> i16 {
  claim result == @sum()

  enrolled_points + @number + @name + @room.points
}

// The roster, prepared for comparing with many sheets.
pub type Class { pub readonly numbers: Numbers, names: List<Name>, rooms: List<Text?> }
  claim @names.size == @rooms.size

pub spec fn Class.size(self) -> Int { @names.size }

pub fn Class.new(roster: Roster) -> Class {
  // Each student keeps their position.
  claim result.size() == roster.students.size
  claim identical(
    result.numbers,
    Numbers(roster.width, roster.students.map(student => student.digits())),
  )
  claim every at, student in roster.students {
    result.names[at] == Name(student.name) and result.rooms[at] == room_key(student.room)
  }

  Class {
    numbers: Numbers(roster.width, roster.students.map(student => student.digits())),
    names: roster.students.map(student => Name(student.name)),
    rooms: roster.students.map(student => room_key(student.room)),
  }
}

// The evidence that this sheet is each student's.
pub fn Class.weigh(self, sheet: Sheet) -> List<Evidence> {
  claim result.size == @size()
  claim every student, found in result {
    found.number == temper(@numbers.fits(sheet.columns))[student]
      and found.name == temper(@name_fits(sheet.name))[student]
      and found.room == room_fit(room_key(sheet.room), @rooms[student])
  }

  by_number = temper(@numbers.fits(sheet.columns))
  by_name = temper(@name_fits(sheet.name))
  room = room_key(sheet.room)
  List.filled_by(@rooms.size, student => {
    Evidence {
      number: by_number[student],
      name: by_name[student],
      room: room_fit(room, @rooms[student]),
    }
  })
}

fn Class.name_fits(self, written: Str) -> List<Int> {
  claim result.size == @names.size
  claim every student, fit in result {
    fit == if names.read(written) is some(reading) { @names[student].fit(reading) } else { 0 }
  }

  reading = names.read(written) else return List.filled(@names.size, 0)
  @names.map(name => name.fit(reading))
}

// Lowers all the fits together until the best is in range, which keeps the gaps between close
// rivals. Cutting each one off would make a long name tie with its misspellings.
fn temper(fits: [Int]) -> List<Points> {
  claim result.size == fits.size

  // Nobody is raised, except to the lowest points that there are.
  claim every student, points in result { points <= max(fits[student], -35) }

  // The gap between two students is kept, unless the worse one conflicts.
  claim every student, points in result {
    every rival, fit in fits {
      if fit >= fits[student] {
        result[rival] >= points and (points == -35 or result[rival] - points == fit - fits[student])
      }
    }
  }

  best = fits.max() else return []
  excess = max(best - strongest, 0)
  fits.map(fit => Points(max(fit - excess, contradiction)))
}

pub fn is_same_room(room: Str, other: Str) -> Bool {
  room_fit(room_key(room), room_key(other)) == :same
}

// Returns none if the room is blank or only partly read. A bubbled room may be padded with zeros.
fn room_key(room: Str) -> Text? {
  claim (result is none) == (room.is_empty() or room.has('?'))

  if room.is_empty() or room.has('?') { return none }
  var joined = ""
  for char in room.chars {
    if not char.is_space() { joined.push_char(char) }
  }

  unicode.name_key(joined[joined.skip(0, "0")..])
}

fn room_fit(written: Text?, assigned: Text?) -> RoomFit {
  if written is none or assigned is none {
    :unknown
  } else if written == assigned {
    :same
  } else {
    :different
  }
}
