import ./matching
import ./roster
import ./samples
import ./scan

test "a sheet that fits nobody is held, and says whose number it bears" {
  expect render(samples.findings(["p1,729438,EVE TANAKA,", "p2,729438,MAX POWER,"])).contains("""
    p2: fits no student who is free (read: number 729438, name MAX POWER); bears the number of Eve Tanaka, who has sheet p1
      best  nobody on the roster
    """)
}

test "long lists of contenders and of sheets are cut short" {
  class_list = roster.parse("number,name\n" + List.filled_by(8, at => "10000{at},Al\n").join(""))
  sheets = scan.parse(samples.scan_csv(List.filled_by(7, at => "p{at},______,,")), 6)
  text = render(matching.match_sheets(class_list, sheets, 20))
  expect text.contains("  best  100004 Al  no clear number; no name\n  and 4 more\n")
  expect text.contains("100007  Al  see p0, p1, p2, p3, p4 and 2 more\n")
}
