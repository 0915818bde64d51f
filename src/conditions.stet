// The conditions that SEARCH takes, and their parser.
import time
import unicode
import ./dates
import ./flags { Flag }
import ./number_sets
import ./refusal { No }
import ./selection { Numbering, Targets }
import ./syntax { bad, Reader }

// Each text has been through `single_spaced` and `folded`, and a field's name is in lower case.
pub type Condition =
  | all_of(List<Condition>)
  | any_of(List<Condition>)
  | negated(Condition)
  | has_flag(Flag)
  | in_set(index: Size)  // one of `Query.sets`
  | larger(size: u32)
  | smaller(size: u32)
  | received(Period)
  | sent(Period)
  | field_has(name: Text, text: Text)
  | body_has(text: Text)
  | message_has(text: Text)

pub type Period = before(time.Date) | on(time.Date) | since(time.Date)

// The sets are kept apart, so that each is worked out once for a whole search.
pub data Query { condition: Condition, sets: List<Targets> }

pub fn parse(edit reader: Reader) -> Query {
  if reader.eat_word("CHARSET ") {
    charset = reader.astring().utf8_lossy().upper_ascii()
    if charset is not "UTF-8" | "US-ASCII" { fail No.bad_charset }
    reader.space()
  }

  var sets = List<Targets>()
  condition = parse_list(edit reader, edit sets) catch TooDeep(_) {
    fail bad("Those conditions are nested too deeply")
  }

  Query { condition, sets }
}

fn parse_list(edit reader: Reader, edit sets: List<Targets>) -> Condition {
  var conditions: List<Condition> = [parse_one(edit reader, edit sets)]
  while reader.eat(' ') { conditions.push(parse_one(edit reader, edit sets)) }
  :all_of(conditions)
}

fn parse_one(edit reader: Reader, edit sets: List<Targets>) -> Condition {
  max_depth 1_000  // Clients write a list of alternatives as a chain of ORs.

  if reader.eat('(') {
    list = parse_list(edit reader, edit sets)
    reader.skip(')')
    return list
  }

  if reader.is_at_digit() or reader.is_at('*') {
    return parse_set(edit reader, edit sets, :position)
  }

  if reader.eat_word("UID ") { return parse_set(edit reader, edit sets, :uid) }
  if reader.eat_word("NOT ") { return :negated(parse_one(edit reader, edit sets)) }
  if reader.eat_word("OR ") {
    first = parse_one(edit reader, edit sets)
    reader.space()
    return :any_of([first, parse_one(edit reader, edit sets)])
  }

  key = reader.keyword()
  without_argument(key) else parse_with_argument(key, edit reader)
}

fn parse_set(edit reader: Reader, edit sets: List<Targets>, by: Numbering) -> Condition {
  sets.push(Targets { set: number_sets.parse(edit reader), by })
  :in_set(sets.size - 1)
}

// No message is recent.
fn without_argument(key: Str) -> Condition? {
  if key is "ALL" | "OLD" { return :all_of([]) }
  if key is "NEW" | "RECENT" { return :any_of([]) }
  has_flag = Condition.has_flag(try Flag.from_name(key.trim_prefix("UN").lower_ascii()))
  if key.starts_with("UN") { :negated(has_flag) } else { has_flag }
}

fn parse_with_argument(key: Str, edit reader: Reader) -> Condition {
  if not reader.eat(' ') { fail bad("A condition is unknown, or lacks its argument") }
  match key {
    "LARGER" => :larger(reader.number())
    "SMALLER" => :smaller(reader.number())
    "BEFORE" => :received(:before(dates.parse_date(edit reader)))
    "ON" => :received(:on(dates.parse_date(edit reader)))
    "SINCE" => :received(:since(dates.parse_date(edit reader)))
    "SENTBEFORE" => :sent(:before(dates.parse_date(edit reader)))
    "SENTON" => :sent(:on(dates.parse_date(edit reader)))
    "SENTSINCE" => :sent(:since(dates.parse_date(edit reader)))
    "FROM" | "TO" | "CC" | "BCC" | "SUBJECT" =>
      :field_has(key.lower_ascii(), parse_text(edit reader))
    "HEADER" => {
      name = reader.astring().utf8_lossy().lower_ascii()
      reader.space()
      :field_has(name, parse_text(edit reader))
    }
    "BODY" => :body_has(parse_text(edit reader))
    "TEXT" => :message_has(parse_text(edit reader))

    // No message has a keyword.
    "KEYWORD" | "UNKEYWORD" => {
      _ = reader.keyword()
      if key == "KEYWORD" { :any_of([]) } else { :all_of([]) }
    }
    else => fail bad("A condition is unknown")
  }
}

fn parse_text(edit reader: Reader) -> Text {
  folded(single_spaced(reader.search_text().into_text() else fail bad("Expected UTF-8")))
}

// The form in which texts are compared. It's the same in any case, and whether an accent is part of
// its letter or follows it.
pub fn folded(text: Str) -> Text { unicode.nfc(unicode.fold_full(text)) }

// Makes each run of spaces, tabs and line breaks one space. Mail is mostly single spaces, so two
// passes that go by blocks take far less time than one that looks at each byte.
pub fn single_spaced(take text: Text) -> Text {
  var bytes = text.into_bytes()
  for edit byte in bytes {
    byte = if byte is '\t' | '\r' | '\n' { ' ' } else { byte }
  }

  var kept = 0, next = 0
  while next < bytes.size {
    end = if bytes[next..].find_bytes("  ") is some(at) { next + at + 1 } else { bytes.size }
    bytes.copy_items(from: next, to: kept, n: end - next)
    kept += end - next
    next = bytes.skip(end, " ")
  }

  bytes.truncate(kept)
  bytes.into_text() else panic("only ASCII was changed")
}
