import ./samples

fn evidence_for(line: Str) -> List<Evidence> {
  sheet = scan.parse(samples.scan_csv([line]), 6).sheets[0]
  Class(roster.parse(samples.roster_csv)).weigh(sheet)
}

test "a clean sheet supports its owner and contradicts an unrelated student" {
  found = evidence_for("p1,305179,ANN LEE,101")
  expect found[0] == Evidence { number: 40, name: 30, room: :same } and found[0].weight() == 83
  expect found[4] == Evidence { number: -35, name: -35, room: :different }
}

test "a sheet with nothing on it says nothing" {
  expect evidence_for("p1,______,??,")
    .all(found => found == Evidence { number: 0, name: 0, room: :unknown })
}

test "tempering keeps the gaps between strong fits" {
  expect temper([90, 73, 10]) == [40, 23, -35]
  expect temper([30, 13, -50]) == [30, 13, -35]
}

test "rooms are compared without case, spaces or leading zeros" {
  expect room_fit(room_key("b 12"), room_key("B12")) == :same
  expect room_fit(room_key("012"), room_key("12")) == :same
  expect room_fit(room_key("0 0 1 2"), room_key("12")) == :same
  expect room_fit(room_key("b\u{a0}12"), room_key("B12")) == :same
  expect room_fit(room_key("120"), room_key("12")) == :different
  expect room_fit(room_key(each("", "1?", "?2")), room_key("12")) == :unknown
  expect room_fit(room_key(""), room_key("")) == :unknown
}
