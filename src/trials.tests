// Runs the whole program on made-up terminals and plans.
import random
import server/scenarios { CommandResult }
import ./crowded { crowded_draft }
import ./expected { expected_review }
import ./main { full_review_of, listing_of, review_of }
import ./planner { random_trial }
import ./sheets { Sheet }
import ./terminals { random_site }

type Spacing = wide | crowded

fn random_sheet(spacing: Spacing, edit rng: random.Rng) -> Sheet {
  match spacing {
    :wide => random_site(edit rng).sheet(edit rng)
    :crowded => crowded_draft(edit rng, :careful).sheet
  }
}

// The lines of a review that aren't blank, and aren't part of a drawing or its key.
fn words_of(review: Str) -> List<Str> {
  review.lines().filter(
    line => not line.is_empty()
      and not ["    ", "Pipes:", "Valves:"].any(start => line.starts_with(start))
  )
}

test "the whole review agrees with a plain model, on made-up terminals" (seed: u64) with scenarios {
  set_time_limit(120s)
  var rng = random.new(seed)
  for spacing in Spacing.all {
    sheet = random_sheet(spacing, edit rng)
    trial = random_trial(sheet, edit rng)
    result = full_review_of(sheet.text(), trial.plan)
    review = expected_review(trial, result.stdout)
    expect result.stderr == ""
    expect result.stdout == review.text
    expect result.exit_code == if review.has_problem { 1 } else { 0 }

    brief = review_of(sheet.text(), trial.plan)
    expect brief.exit_code == result.exit_code and words_of(brief.stdout) == words_of(review.text)
  }
}

fn with_typos(text: Str, edit rng: random.Rng) -> List<u8> {
  keys = "-|+*X<>^v()[]# \t\r\n1Té".bytes
  var typed = copy text.bytes
  for _ in 0..rng.below(3) {
    at = rng.below(typed.size + 1)
    if at < typed.size and rng.chance(0.7) { _ = typed.remove(at) }
    if rng.chance(0.9) { typed.insert(at, keys[rng.below(keys.size)]) }
  }

  typed
}

test "files with typos get a review or a refusal, and never both" (seed: u64) with scenarios {
  set_time_limit(120s)
  var rng = random.new(seed)
  for spacing in Spacing.all {
    sheet = random_sheet(spacing, edit rng)
    diagram = with_typos(sheet.text(), edit rng)
    result = full_review_of(diagram, with_typos(random_trial(sheet, edit rng).plan, edit rng))
    if result.exit_code == 2 {
      expect result.stdout == "" and result.stderr != ""
    } else {
      expect result.exit_code is 0 | 1
      expect result.stdout.starts_with("DESK REVIEW") and result.stderr == ""
    }
  }
}

type File = site | plan

// A made-up diagram, and a plan for it.
data Files { site: Text, plan: Text }

fn random_files(edit rng: random.Rng) -> Files {
  sheet = random_sheet(:wide, edit rng)
  Files { site: sheet.text(), plan: random_trial(sheet, edit rng).plan }
}

fn Files.text(self, file: File) -> Str {
  match file {
    :site => @site
    :plan => @plan
  }
}

// The review with one of the files typed differently.
fn Files.review_with(self, file: File, retyped: Str) -> CommandResult {
  match file {
    :site => review_of(retyped, @plan)
    :plan => review_of(@site, retyped)
  }
}

// Tries ten of the ways to mistype each of two made-up files. Each has to be refused at its #.
fn expect_refused_at_hash(seed: u64, slips_in: fn(Str) -> List<Text>) {
  var rng = random.new(seed)
  files = random_files(edit rng)
  for file in File.all {
    slips = slips_in(files.text(file))
    for slip in rng.sample(slips, min(slips.size, 10)) {
      // A diagram is tried alone, so that its refusal can't be the plan's.
      result = if file is :site { listing_of(slip) } else { review_of(files.site, slip) }
      above = slip.cut('#').0.split('\n').list()
      expect result.exit_code == 2 and result.stdout == ""
      expect result.stderr.starts_with("{file}:{above.size}:{above[above.size - 1].size + 1}: ")
    }
  }
}

// All that Unicode counts as the end of a line.
const line_breaks: List<Text> = [
  "\n",
  "\r\n",
  "\r",
  "\u{b}",
  "\u{c}",
  "\u{85}",
  "\u{2028}",
  "\u{2029}",
]

// Gives each line a note, and ends one of them with `line_break`.
fn with_notes(text: Str, line_break: Str, edit rng: random.Rng) -> Text {
  notes: List<Text> = ["#", "# open V1", " # 2 seals, #12", " # Süd → [T1]-X-", "  ## a # b\t"]
  lines = text.lines()
  odd = rng.below(max(lines.size, 1))
  var noted = ""
  for row, line in lines {
    noted += "{line}{notes[rng.below(notes.size)]}"
    noted += if row == odd { line_break } else { "\n" }
  }

  noted
}

test "notes never change a review, however their lines end" (seed: u64) with scenarios {
  set_time_limit(120s)
  var rng = random.new(seed)
  files = random_files(edit rng)
  plain = review_of(files.site, files.plan)
  for file in File.all {
    for line_break in line_breaks {
      result = files.review_with(file, with_notes(files.text(file), line_break, edit rng))
      if line_break.ends_with("\n") or result.exit_code != 2 { expect result == plain }
    }
  }
}

// Every way to type a # between two characters of a word, which is a tag or a keyword.
fn with_split_word(text: Str) -> List<Text> {
  var splits = List<Text>()
  for at in 1..text.size {
    is_in_word = (text[at - 1].is_letter() or text[at - 1].is_digit())
      and (text[at].is_letter() or text[at].is_digit() or text[at] == '-')
    if is_in_word { splits.push("{text[..at]}#{text[at..]}") }
  }

  splits
}

test "a file with a # inside any of its words is refused at that #" (seed: u64) with scenarios {
  set_time_limit(120s)
  expect_refused_at_hash(seed, with_split_word)
}

// Every way to type `mark` before a number, as a planner might in a tag.
fn with_marked_number(text: Str, mark: Str) -> List<Text> {
  var marked = List<Text>()
  for at in 1..text.size {
    if text[at].is_digit() and not text[at - 1].is_digit() {
      marked.push("{text[..at]}{mark}{text[at..]}")
    }
  }

  marked
}

test "a file with a # before any of its numbers is refused at that #" (seed: u64) with scenarios {
  set_time_limit(120s)
  expect_refused_at_hash(seed, text => {
    ["#", " #", "\t#", ",#"].flat_map(mark => with_marked_number(text, mark))
  })
}
