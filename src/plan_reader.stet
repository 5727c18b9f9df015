// Reads a plan: the connections that are intended, the starting positions, and then the steps.
import ./equipment { Fitting, Kind }
import ./lines { read_lines }
import ./lineup { Action, Change, Changeover, Position }
import ./mistakes { Mistake, Mistakes, Place }
import ./network { Network }
import ./plan { Course, Plan, Step, Transfer }
import ./starting_states { check_starting_states, gives_needed_states }
import ./tags { tag_key }

pub fn read_plan(text: Str, network: Network) -> Plan {
  claim if succeeds { gives_needed_states(result) }

  var reader = Reader { equipment: equipment_by_tag(network) }, mistakes = Mistakes()
  for row, line in read_lines(text) {
    words = split_words(line.typed, row)
    if words.is_empty() { continue }
    reader.read_line(words[0], words[1..]) catch mistake {
      mistakes.add(mistake.place, mistake.message)
    }
  }

  // This comes first, since a line that was refused may be the one that starts or names a pump.
  mistakes.refuse_if_any()
  plan = reader.finish(network)
  check_starting_states(plan, network)
  plan
}

data Word { text: Text, place: Place }

fn Word.mistake(self, message: Str) -> Mistake { Mistake { place: @place, message } }

const separators = ascii_set(" \t,")

fn split_words(line: Str, row: Int) -> List<Word> {
  var words = List<Word>(), column = 0
  for text in line.split_in(separators) {
    if not text.is_empty() { words.push(Word { text, place: Place { row, column } }) }
    column += text.char_count() + 1
  }

  words
}

// `id` is a tank's node, or a fitting's link.
data Equipment { kind: Kind, id: Size }

fn equipment_by_tag(network: Network) -> Map<Text, Equipment> {
  var by_tag = Map<Text, Equipment>()
  for id, tank in network.tanks { by_tag[tag_key(tank)] = Equipment { kind: :tank, id } }
  for id, link in network.links {
    if link.kind is :fitting(fitting) and link.tag is some(tag) {
      by_tag[tag_key(tag)] = Equipment { kind: :fitting(fitting), id }
    }
  }

  by_tag
}

type Reader {
  equipment: Map<Text, Equipment>,
  plan: Plan = Plan {},
  others: Position? = none,                    // The starting position that was given for *.
  under_way: Map<(Size, Size), Size> = Map(),  // Transfers, by their source and destination.
}

type Keyword = allow | initially | open | close | switch | start | stop | begin | end

fn Reader.read_line(edit self, verb: Word, rest: [Word]) {
  keyword = Keyword.from_name(verb.text.lower_ascii()) else fail verb.mistake(
    "a line begins with allow, initially, open, close, switch, start, stop, begin or end"
  )

  match keyword {
    :allow | :initially if not @plan.steps.is_empty() =>
      fail verb.mistake("{keyword} has to come before the first step")
    :allow => @read_allow(verb, rest)
    :initially => @read_initially(verb, rest)
    :open => @add_step(verb, @read_move(:open, :valve, verb, rest))
    :close => @add_step(verb, @read_move(:close, :valve, verb, rest))
    :start => @add_step(verb, @read_move(:start, :pump, verb, rest))
    :stop => @add_step(verb, @read_move(:stop, :pump, verb, rest))
    :switch => @add_step(verb, :switch(@read_switch(verb, rest)))
    :begin => @add_step(verb, :begin(@read_begin(verb, rest, "begin")))
    :end => @add_step(verb, :end(@read_end(verb, rest)))
  }
}

fn Reader.read_move(self, action: Action, fitting: Fitting, verb: Word, rest: [Word]) -> Change {
  // Two valves never move at quite the same moment, and their order can matter.
  [tag] = rest else fail verb.mistake("{action} takes one {fitting.noun}. Give each its own step")
  :move(action, @find(tag, :fitting(fitting)))
}

fn Reader.read_switch(self, verb: Word, rest: [Word]) -> Changeover {
  usage = "write switch V1 to V2, which opens V2 and then closes V1"
  [first, word, second] = rest else fail verb.mistake(usage)
  if word.text.lower_ascii() != "to" { fail word.mistake(usage) }

  from = @find(first, :fitting(:valve))
  to = @find(second, :fitting(:valve))
  if from == to { fail second.mistake("switch takes two different valves") }
  Changeover { from, to }
}

fn Reader.add_step(edit self, verb: Word, change: Change) {
  @plan.steps.push(Step { change, place: verb.place })
}

fn Reader.read_allow(edit self, verb: Word, rest: [Word]) {
  usage = "write allow T1 -> T2, or allow T1 <-> T2 for both ways"
  @plan.allowed.extend(@read_course(verb, rest, "allow", usage).pairs())
}

// Returns the transfer that's begun. `opening` is the keywords that come before `rest`.
fn Reader.read_begin(edit self, verb: Word, rest: [Word], opening: Str) -> Size {
  usage = "write {opening} T1 -> T2 or {opening} T1 <-> T2, and then by P1 if it's pumped"
  course = @read_course(verb, rest.first_items(3), "a transfer", usage)
  if @under_way.has((course.from, course.to)) {
    fail verb.mistake("a transfer from {rest[0].text} to {rest[2].text} is already under way")
  }

  // It's begun before its pump is read, so that its `end` isn't blamed for a mistake there.
  id = @plan.transfers.size
  @plan.transfers.push(Transfer { course, pump: none, place: verb.place })
  @under_way[(course.from, course.to)] = id

  word = rest.get(3) else return id
  if word.text.lower_ascii() != "by" { fail word.mistake(usage) }
  [tag] = rest[4..] else fail word.mistake("by takes one pump")
  @plan.transfers[id].pump = @find(tag, :fitting(:pump))
  id
}

// Returns the transfer that's ended.
fn Reader.read_end(edit self, verb: Word, rest: [Word]) -> Size {
  usage = "write end T1 -> T2 or end T1 <-> T2, with just the transfer's tanks and arrow"
  course = @read_course(verb, rest, "a transfer", usage)
  (from, to) = (rest[0].text, rest[2].text)
  id = @under_way.swap_remove((course.from, course.to))
    else fail verb.mistake("no transfer from {from} to {to} is under way")
  if @plan.transfers[id].course != course {
    fail rest[1].mistake("the transfer from {from} to {to} was begun with the other arrow")
  }

  id
}

fn Reader.read_course(self, verb: Word, words: [Word], subject: Str, usage: Str) -> Course {
  [first, arrow, second] = words else fail verb.mistake(usage)
  if arrow.text != "->" and arrow.text != "<->" { fail arrow.mistake(usage) }

  from = @find(first, :tank)
  to = @find(second, :tank)
  if from == to { fail second.mistake("{subject} takes two different tanks") }
  Course { from, to, is_two_way: arrow.text == "<->" }
}

fn Reader.read_initially(edit self, verb: Word, rest: [Word]) {
  if rest.first() is some(word) and word.text.lower_ascii() == "transferring" {
    transfer = @read_begin(verb, rest[1..], "initially transferring")
    return @plan.start.under_way.add(transfer)
  }

  usage = "write initially open, closed, unknown, running or stopped, and then the tags, "
    + "or initially transferring T1 -> T2"
  if rest.size < 2 { fail verb.mistake(usage) }
  state = rest[0].text.lower_ascii()
  for tag in rest[1..] {
    if Position.from_name(state) is some(position) {
      @set_position(tag, position)
    } else if state == "running" or state == "stopped" {
      pump = @find_unnamed(tag, :pump)
      if state == "running" { @plan.start.running.add(pump) }
    } else {
      fail rest[0].mistake(usage)
    }
  }
}

fn Reader.set_position(edit self, tag: Word, position: Position) {
  if tag.text != "*" {
    valve = @find_unnamed(tag, :valve)
    @plan.start.positions[valve] = position
  } else if @others is none {
    @others = position
  } else {
    fail tag.mistake("* already has a starting state")
  }
}

fn Reader.find(self, tag: Word, kind: Kind) -> Size {
  found = @equipment.get(tag_key(tag.text)) else fail tag.mistake("the diagram has no {tag.text}")
  if found.kind != kind {
    fail tag.mistake("{tag.text} is a {found.kind.noun()}, and not a {kind.noun()}")
  }

  found.id
}

// Finds a valve or a pump that's being given its starting state, which may only happen once.
fn Reader.find_unnamed(edit self, tag: Word, fitting: Fitting) -> Size {
  link = @find(tag, :fitting(fitting))
  if @plan.named.has(link) { fail tag.mistake("{tag.text} already has a starting state") }
  @plan.named.add(link)
  link
}

fn Reader.finish(take self, network: Network) -> Plan {
  if @others is some(position) {
    for id, link in network.links {
      if link.kind is :fitting(:valve) and not @plan.named.has(id) {
        @plan.start.positions[id] = position
      }
    }
  }

  @plan
}
