import ./helpers { mistakes_of }

test "a note may touch a tag if a space follows its #, and may touch anything else" {
  (typed, note) = each(("open V1", " slowly"), ("open V1", ""), ("open V1 ", "a"), ("[T1]", "a"))
  expect read_lines("{typed}#{note}") == [Line { typed, note }]
}

test "a note may not begin with a digit, whatever comes before its #" {
  typed = each("", "open V1", "open V1 ", "[T1]")
  expect mistakes_of(() => { _ = read_lines("{typed}#{each(0..=9)} seals") }) == [
    "1:{typed.size + 1} a tag can't have a # in it. If this begins a note, put a space after it",
  ]
}

test "a note may have a number after a space, or a # and a number further on" {
  (typed, note) = (each("", "open V1 "), each(" 2 seals", "see permit #12", "#2"))
  expect read_lines("{typed}#{note}") == [Line { typed, note }]
}
