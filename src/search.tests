import ./dates { DateTime }
import ./flags { Flag, Flags }
import ./messages { Facts }
import ./syntax { Reader }

fn february(day: Int) -> time.Date { time.Date { year: 2026, month: 2, day } }

// Makes an inbox from each message's text, the day that it arrived and its flags.
fn inbox_of(mail: [(Text, Int, Flags)]) -> State {
  var state = State.new()
  state.set_password("ann", "hash")
  for (text, day, flags) in mail {
    // In UTC, that's already the next day.
    received = DateTime { date: february(day), second_of_day: 86_399, zone_minutes: -300 }
    _ = state.append(inbox, text, Facts.of(text, received), flags)
  }

  state
}

const inbox = state.FolderId(1)

fn positions_found(state: State, text: Str) -> List<Int> {
  var reader = Reader(text)
  selection = Selection(state, "ann", inbox, is_read_only: true)
  search = Search(conditions.parse(edit reader), selection)
  reader.end()
  search.matches_in(state, selection, 0, selection.picture.size).map(index => index + 1)
}

fn is_found(lines: [Str], text: Str) -> Bool {
  positions_found(inbox_of([(lines.join("\r\n"), 1, Flags {})]), text) == [1]
}

test "text is found in any case, however it was encoded" {
  lines = [
    "From: =?iso-8859-1?Q?J=FCrgen?= <j@example.com>",
    "Received: first",
    "Received: second",
    "Subject: two",
    " lines",
    "Content-Type: text/plain; charset=utf-8",
    "Content-Transfer-Encoding: base64",
    "",
    "U3RyYcOfZQ==",
  ]

  for text in [
    `FROM "JÜRGEN"`,
    `HEADER received second`,
    `HEADER Subject ""`,
    `SUBJECT "two lines"`,
    `BODY strasse`,
    `TEXT "straße"`,
    `TEXT "jürgen"`,
  ] {
    expect is_found(lines, text)
  }

  for text in [`TO ""`, `BODY U3Ry`, `BODY second`, `FROM second`, `KEYWORD $Junk`, `RECENT`] {
    expect not is_found(lines, text)
  }
}

test "a body includes attached messages, but not other files" {
  lines = [
    "Content-Type: multipart/mixed; boundary=b",
    "",
    "--b",
    "Content-Type: image/png",
    "",
    "pixels",
    "--b",
    "Content-Type: message/rfc822",
    "",
    "Subject: inner",
    "",
    "words",
    "--b--",
  ]

  expect is_found(lines, "BODY inner BODY words NOT BODY pixels NOT SUBJECT inner")
}

test "a message with no readable Date counts as sent on the day that it arrived" {
  expect is_found([each("Date: soon", "To: ann")], "SENTON 1-Feb-2026")
}

// ## A plain model

type Few = Int where 1 <= it <= 4
type Person = ann | bob | cy
type Comparison = less | equal | at_least

data Letter { sender: Person, arrived: Few, written: Few, padding: Few, flags: Flags }

// It has 100 bytes, and then its padding.
fn Letter.source(self) -> Text {
  header = "From: <{@sender.name}@x.org>\r\nDate: {@written} Feb 2026 00:30 +0900\r\n\r\n"
  header.pad_end(100 + @padding)
}

type Formula =
  | both(Formula, Formula)
  | either(Formula, Formula)
  | opposite(Formula)
  | sender(Person)
  | arrived(Comparison, Few)
  | written(Comparison, Few)
  | longer(Few)
  | shorter(Few)
  | marked(Flag)
  | unmarked(Flag)
  | from_position(Few)

fn Comparison.key(self) -> Str { ["BEFORE", "ON", "SINCE"][Int(self)] }
fn Comparison.holds(self, a: Int, b: Int) -> Bool { [a < b, a == b, a >= b][Int(self)] }

fn Formula.spelled(self) -> Text {
  match self {
    :both(a, b) => "({a.spelled()} {b.spelled()})"
    :either(a, b) => "OR {a.spelled()} {b.spelled()}"
    :opposite(a) => "NOT {a.spelled()}"
    :sender(person) => "FROM {person.name.upper_ascii()}@"
    :arrived(comparison, day) => "{comparison.key()} {day}-Feb-2026"
    :written(comparison, day) => "SENT{comparison.key()} {day}-Feb-2026"
    :longer(padding) => "LARGER {100 + padding}"
    :shorter(padding) => "SMALLER {100 + padding}"
    :marked(flag) => flag.name
    :unmarked(flag) => "un{flag.name}"
    :from_position(first) => "{first}:*"
  }
}

fn Formula.holds(self, letters: [Letter], position: Int) -> Bool {
  letter = letters[position - 1]
  match self {
    :both(a, b) => a.holds(letters, position) and b.holds(letters, position)
    :either(a, b) => a.holds(letters, position) or b.holds(letters, position)
    :opposite(a) => not a.holds(letters, position)
    :sender(person) => letter.sender == person
    :arrived(comparison, day) => comparison.holds(letter.arrived, day)
    :written(comparison, day) => comparison.holds(letter.written, day)
    :longer(padding) => letter.padding > padding
    :shorter(padding) => letter.padding < padding
    :marked(flag) => letter.flags.has(flag)
    :unmarked(flag) => not letter.flags.has(flag)
    :from_position(first) => position >= first or position == letters.size
  }
}

test "a search finds what a plain model does" (letters: List<Letter>, formula: Formula) {
  state = inbox_of(letters.map(letter => (letter.source(), Int(letter.arrived), letter.flags)))
  positions = List.filled_by(letters.size, index => index + 1)
  expect positions_found(state, formula.spelled())
    == positions.filter(position => formula.holds(letters, position))
}
