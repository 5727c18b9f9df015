import server/scenarios { CommandResult }
import ./helpers { refusal_of }
import ./main { listing_of, review_of }
import ./sites { two_sources }

test "a note may touch a tag if a space follows its #, and may touch anything else" {
  (typed, note) = each(("open V1", " slowly"), ("open V1", ""), ("open V1 ", "a"), ("[T1]", "a"))
  expect read_lines("{typed}#{note}") == [Line { typed, note }]
}

test "a note may not begin with a digit, whatever comes before its #" {
  typed = each("", "open V1", "open V1 ", "[T1]")
  expect refusal_of(read_lines, "{typed}#{each(0..=9)} seals") == [
    "1:{typed.size + 1} a tag can't have a # in it. If this begins a note, put a space after it",
  ]
}

test "a note may have a number after a space, or a # and a number further on" {
  (typed, note) = (each("", "open V1 "), each(" 2 seals", "see permit #12", "#2"))
  expect read_lines("{typed}#{note}") == [Line { typed, note }]
}

test "a carriage return after a note doesn't hide the next line" with scenarios {
  advice = "this may or may not end the line. Replace it with an ordinary line break\n"
  expect review_of(two_sources, "initially closed *\nopen V1 # Süd\ropen V2")
    == CommandResult { exit_code: 2, stderr: "plan:2:14: {advice}" }

  expect review_of("[A]-* # spare\r[B]---[C]", "")
    == CommandResult { exit_code: 2, stderr: "site:1:14: {advice}" }
}

test "a # in a tag doesn't hide the rest of its line" with scenarios {
  advice = "a tag can't have a # in it. If this begins a note, put a space"
  expect review_of(two_sources, "initially open V1#A V2\ninitially closed *")
    == CommandResult { exit_code: 2, stderr: "plan:1:18: {advice} before it\n" }

  expect review_of(
    "    V2  V#1\n[A]-X---X-[B]",
    "initially open V#1 V2\ninitially closed *\nopen V#1",
  ) == CommandResult { exit_code: 2, stderr: "site:1:10: {advice} after it\n" }
}

test "a tag such as VALVE #2 doesn't hide the rest of its line" with scenarios {
  advice = "a tag can't have a # in it. If this begins a note, put a space after it\n"
  diagram = "      V1\n[A]---X---[B]\n\n      VALVE\n[C]---X---[D]\n"
  expect review_of(diagram, "allow C <-> D\ninitially open VALVE #2 V1\ninitially closed *\n")
    == CommandResult { exit_code: 2, stderr: "plan:2:22: {advice}" }

  expect listing_of("      VALVE #2\n[A]---X---[B]\n")
    == CommandResult { exit_code: 2, stderr: "site:1:13: {advice}" }
}
