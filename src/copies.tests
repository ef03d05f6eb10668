const old_ending = "\n1962278418 50785 452 2 549\n"

expect edition_in("\n2184213496 1 \n\n559930812 15 ") == Edition { number: 1, copied_bytes: 15 }

expect edition_in("\n\n\n956559186 #2 549\n\n2120660971 0 ")
  == Edition { number: 2, copied_bytes: 549 }

expect edition_in("\n{"-".repeat(62)}\n") is none

expect ending_in(old_ending)
  == Ending { edition: Edition { number: 2, copied_bytes: 549 }, entries: 451 }

// A power cut can tear journal.end, and that mustn't get a sound book refused.
test "an ending that's cut short or damaged says nothing" {
  at = each(1..old_ending.size)
  var damaged = copy old_ending.bytes
  damaged[at] = if damaged[at] == '9' { '8' } else { '9' }
  expect ending_in(damaged) is none and ending_in(old_ending.bytes[..at]) is none
}
