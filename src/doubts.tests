import server/scenarios { CommandResult }
import ./helpers { refusal_of }
import ./joins { checked_drawing, loose_end }
import ./main { listing_of, review_of }

const keep_apart = "Put a pipe or a space between them"

fn valves_or_tag(place: Str, tag: Str) -> Text {
  "{place} {tag} may be valves or a tag. "
    + "Write X for one valve or X-X for two, or give the tag another letter or a digit"
}

test "refuses a + that faces another + or a tank, with only passing pipes between them" {
  expect refusal_of(checked_drawing, "    ***\n    |||\n[A]-+|+-[B]\n    |||\n    ***") == [
    "3:5 this + may or may not cross the pipe on the right. {keep_apart}",
    "3:7 this + may or may not cross the pipe on the left. {keep_apart}",
  ]
  expect refusal_of(checked_drawing, "*-+-*\n*---*\n*---*\n [A]")
    == ["1:3 this + may or may not cross the pipe below. {keep_apart}"]
}

test "a + that also joins too little is told that first" {
  expect refusal_of(checked_drawing, "   *\n*-+|+-*\n   *|\n    *") == [
    "2:3 a + has to join at least two pipes",
    "2:3 this + may or may not cross the pipe on the right. {keep_apart}",
    "2:5 this + may or may not cross the pipe on the left. {keep_apart}",
  ]
}

test "accepts a + beside a passing pipe, if nothing on the far side could be joined to it" {
  expect refusal_of(checked_drawing, "  ***\n  |||\n*-+||\n   |+-*\n   *").is_empty()
}

test "refuses a tag whose v stands where a one-way valve could" {
  doubt = "this v may be a one-way valve or part of a tag. Space it out, or write V"
  expect refusal_of(checked_drawing, "[ A ]\n vv^\n[ B ]") == ["2:2 {doubt}", "2:3 {doubt}"]
  expect refusal_of(checked_drawing, "*-+-*\n  vN1\n  vN2\n*-+-*") == ["2:3 {doubt}"]
  expect refusal_of(checked_drawing, each("[ A ]\n V1^\n[ B ]", "[ A ]\n v1", " v1\n[ B ]"))
    .is_empty()
}

test "refuses a tag of nothing but V that stands where a one-way valve could" {
  doubt = "this V may be a one-way valve or a tag. Write v, or move the tag"
  expect refusal_of(checked_drawing, "[ A ]\n V ^\n[ B ]") == ["2:2 {doubt}"]
  expect refusal_of(checked_drawing, "[ A ]\n VV^\n[ B ]") == ["2:2 {doubt}", "2:3 {doubt}"]
  expect refusal_of(checked_drawing, each("[ A ]\n V", " V\n[ B ]", "[ A ]\n MOV\n[ B ]"))
    .is_empty()
}

test "refuses a tag of nothing but X and hyphens, wherever it stands" {
  tag = each("XX", "x", "xX", "XXX", "x-x", "x-X", "XX-X")
  expect refusal_of(checked_drawing, "  {tag}\n{each("*-X-*", "*-(>)-*", " [  ]-*", "")}")
    == [valves_or_tag("1:3", tag)]
}

test "valves side by side are named along with the loose ends that they leave" {
  expect refusal_of(checked_drawing, "*-XX-*") == [
    loose_end("1:2", "on the right"),
    valves_or_tag("1:3", "XX"),
    loose_end("1:5", "on the left"),
  ]
}

test "accepts an X with more to its tag, in a tank's brackets, or apart from the next" {
  expect refusal_of(
    checked_drawing,
    each("XV1", "X-101", "XX-1", "X_X", "[XX]", "[ x-x ]", "*-X-X-*"),
  ).is_empty()
}

// The run lies between two corners, so losing all of it leaves no loose end.
test "a run of pipework keeps all its valves, in either case, or is refused" {
  var runs: List<Text> = [""], accepted = 0
  for _ in 0..5 {
    runs = runs.flat_map(run => ["-", "X", "x", ">", "<"].map(key => run + key))
    for run in runs {
      drawing = checked_drawing("*-+{run}+-*\n*-+{" ".repeat(run.size)}+-*") catch _ { continue }
      accepted += 1
      expect drawing.symbols.count(symbol => symbol.kind is :fitting(:valve))
        == run.upper_ascii().count("X")
    }
  }

  expect accepted > 100
}

test "two valves side by side aren't taken for a one-way valve's tag" with scenarios {
  stderr = "site:1:7: XX may be valves or a tag. "
    + "Write X for one valve or X-X for two, or give the tag another letter or a digit\n"
  expect review_of("[A]--+XX+--[B]\n     v  |\n     *  *\n", "")
    == CommandResult { exit_code: 2, stderr }
}

test "two + signs with a pipe between them are each refused" with scenarios {
  advice = "Put a pipe or a space between them"
  stderr = """
    site:3:5: this + may or may not cross the pipe on the right. {advice}
    site:3:7: this + may or may not cross the pipe on the left. {advice}

    """
  expect listing_of("    ***\n    |||\n[A]-+|+-[B]\n    |||\n    ***\n")
    == CommandResult { exit_code: 2, stderr }
}
