test "a note may touch a tag if a space follows its #, and may touch anything else" {
  (typed, note) = each(("open V1", " slowly"), ("open V1", ""), ("open V1 ", "2"), ("[T1]", "2"))
  expect read_lines("{typed}#{note}") == [Line { typed, note }]
}
