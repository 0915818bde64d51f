// Tests of conditions. Those of the text that a search sees are in searchable.tests.
import ./dates { DateTime }
import ./flags { Flag, Flags }
import ./messages { Facts }
import ./syntax { Reader }

fn february(day: Int) -> time.Date { time.Date { year: 2026, month: 2, day } }

// Makes an inbox from each message's text, the day that it arrived and its flags.
pub fn inbox_of(mail: [(List<u8>, Int, Flags)]) -> State {
  var state = State.new()
  state.set_password("ann", "hash")
  for (text, day, flags) in mail {
    // In UTC, that's already the next day.
    received = DateTime { date: february(day), second_of_day: 86_399, zone_minutes: -300 }
    _ = state.append(inbox, text, Facts.of(text, received), flags, Moment.epoch())
  }

  state
}

const inbox = state.FolderId(1)

pub fn opened(state: State) -> Selection { Selection(state, "ann", inbox, is_read_only: false) }

pub fn positions_found(state: State, selection: Selection, text: Str) -> List<Int> {
  var reader = Reader(text)
  search = Search(conditions.parse(edit reader), selection)
  reader.end()
  search.matches_in(state, 0, selection.picture.size).map(index => index + 1)
}

pub fn is_found(lines: [Str], text: Str) -> Bool {
  state = inbox_of([(lines.join("\r\n").into_bytes(), 1, Flags {})])
  positions_found(state, opened(state), text) == [1]
}

test "a message with no readable Date counts as sent on the day that it arrived" {
  expect is_found([each("Date: soon", "To: ann")], "SENTON 1-Feb-2026")
}

test "mail that's dated in a leap second was sent on the day that's written" {
  lines = ["Date: Sat, 31 Dec 2016 23:59:60 +0000"]
  expect is_found(lines, each("SENTON 31-Dec-2016", "SENTBEFORE 1-Jan-2017"))
  expect not is_found(lines, each("SENTON 1-Jan-2017", "SENTSINCE 1-Jan-2017"))
}

test "the deepest conditions that can be parsed can be tested too" {
  expect is_found(["To: ann"], "(".repeat(990) + "TO ann" + ")".repeat(990))
  expect is_found(["To: ann"], "OR SEEN ".repeat(990) + "TO ann")
}

// ## A plain model

type Few = Int where 1 <= it <= 4
type Person = ann | bob | cy
type Comparison = less | equal | at_least

// A purge that the client has heard of leaves a gap in the permanent numbers. One that it hasn't
// leaves a position that matches nothing.
type Fate = kept | purged_earlier | purged_unannounced

data Letter {
  sender: Person,
  greeted: Person,
  arrived: Few,
  written: Few,
  padding: Few,
  flags: Flags,
  fate: Fate,
}

// One end of a range, where 0 is a star.
type End = Int where 0 <= it <= 8
type Ranges = List<(End, End)> where 1 <= it.size <= 3

fn spelled_set(ranges: Ranges) -> Text {
  ranges
    .map(((from, to)) => if from == to { "{from}" } else { "{from}:{to}" })
    .join(",")
    .replace("0", "*")
}

fn is_in_set(ranges: Ranges, number: Int, last: Int) -> Bool {
  ranges.any(((from, to)) => {
    ends = [from, to].map(end => if end == 0 { last } else { Int(end) })
    ends.any(end => end <= number) and ends.any(end => end >= number)
  })
}

// It has 100 bytes, and then its padding.
fn Letter.source(self) -> Text {
  header = "From: <{@sender.name}@x.org>\r\nDate: {@written} Feb 2026 00:30 +0900\r\n\r\n"
  "{header}Dear {@greeted.name}@".pad_end(100 + @padding)
}

type Formula =
  | both(Formula, Formula)
  | either(Formula, Formula)
  | opposite(Formula)
  | sender(Person)
  | arrived(Comparison, Few)
  | written(Comparison, Few)
  | longer(Few)
  | shorter(Few)
  | marked(Flag)
  | unmarked(Flag)
  | greets(Person)
  | mentions(Person)
  | at_positions(Ranges)
  | numbered(Ranges)

fn Comparison.key(self) -> Str { ["BEFORE", "ON", "SINCE"][Int(self)] }
fn Comparison.holds(self, a: Int, b: Int) -> Bool { [a < b, a == b, a >= b][Int(self)] }

fn Formula.spelled(self) -> Text {
  match self {
    :both(a, b) => "({a.spelled()} {b.spelled()})"
    :either(a, b) => "OR {a.spelled()} {b.spelled()}"
    :opposite(a) => "NOT {a.spelled()}"
    :sender(person) => "FROM {person.name.upper_ascii()}@"
    :arrived(comparison, day) => "{comparison.key()} {day}-Feb-2026"
    :written(comparison, day) => "SENT{comparison.key()} {day}-Feb-2026"
    :longer(padding) => "LARGER {100 + padding}"
    :shorter(padding) => "SMALLER {100 + padding}"
    :marked(flag) => flag.name
    :unmarked(flag) => "un{flag.name}"
    :greets(person) => "BODY {person.name}@"
    :mentions(person) => "TEXT {person.name}@"
    :at_positions(ranges) => spelled_set(ranges)
    :numbered(ranges) => "UID {spelled_set(ranges)}"
  }
}

// `letters` is those that the client knows of, each with its permanent number.
fn Formula.holds(self, letters: [(Int, Letter)], position: Int) -> Bool {
  (uid, letter) = letters[position - 1]
  match self {
    :both(a, b) => a.holds(letters, position) and b.holds(letters, position)
    :either(a, b) => a.holds(letters, position) or b.holds(letters, position)
    :opposite(a) => not a.holds(letters, position)
    :sender(person) => letter.sender == person
    :arrived(comparison, day) => comparison.holds(letter.arrived, day)
    :written(comparison, day) => comparison.holds(letter.written, day)
    :longer(padding) => letter.padding > padding
    :shorter(padding) => letter.padding < padding
    :marked(flag) => letter.flags.has(flag)
    :unmarked(flag) => not letter.flags.has(flag)
    :greets(person) => letter.greeted == person
    :mentions(person) => letter.greeted == person or letter.sender == person
    :at_positions(ranges) => is_in_set(ranges, position, letters.size)
    :numbered(ranges) => is_in_set(ranges, uid, letters[letters.size - 1].0)
  }
}

fn purge_all(edit state: State, letters: [(Int, Letter)], fate: Fate) {
  writable = opened(state).writable() else panic("it's writable")
  uids = letters.filter(((_, letter)) => letter.fate == fate).map(((uid, _)) => Uid(uid))
  state.change_flags(writable, uids, :add(Flags.of(:deleted)))
  state.purge(writable, uids)
}

test "a search finds what a plain model does" (letters: List<Letter>, formulas: List<Formula>) {
  var state = inbox_of(
    letters.map(letter => (letter.source().into_bytes(), Int(letter.arrived), letter.flags))
  )
  numbered = List.filled_by(letters.size, index => (index + 1, letters[index]))
  purge_all(edit state, numbered, :purged_earlier)
  selection = opened(state)
  purge_all(edit state, numbered, :purged_unannounced)

  known = numbered.filter(((_, letter)) => letter.fate is not :purged_earlier)
  positions = List
    .filled_by(known.size, index => index + 1)
    .filter(position => known[position - 1].1.fate is :kept)
  for formula in formulas {
    expect positions_found(state, selection, formula.spelled())
      == positions.filter(position => formula.holds(known, position))
  }
}
