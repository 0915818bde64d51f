// Finds the messages that meet a search's conditions. It's proved to, given the texts that
// searchable.stet makes of each message.
part matching

import time
import extra/mime
import ./conditions { Condition, Period, Query }
import ./messages { Facts, Message, Uid }
import ./notices { Entry }
import ./number_sets { Span }
import ./searchable { body_text_of, field_text_of, header_text_of }
import ./sections { ByteRange }
import ./selection { is_rising, Numbering, Selection, Targets }
import ./state { State }

// A query whose stars have been replaced by numbers.
pub type Search {
  pub readonly query: Query,
  pub readonly selection: read Selection,
  sets: List<(Numbering, List<Span>)>,
}
  claim @sets.size == @query.sets.size and every at in 0..@sets.size {
    (by, spans) = @sets[at]
    number_sets.are_apart(spans) and every index in 0..@selection.picture.size {
      number_sets.cover(spans, if by is :uid { @selection.picture[index].uid } else { index + 1 })
        == @query.sets[at].include(@selection.picture, index)
    }
  }

pub fn Search.new(query: Query, selection: Selection) -> Search {
  claim identical(result.query, query) and identical(result.selection, selection)

  Search {
    query,
    selection,
    sets: query.sets.map(targets => (targets.by, selection.spans_of(targets))),
  }
}

// Returns the matches in start..end of the client's picture. This may wait for the disk, so call it
// inside `store.read_state`.
pub fn Search.matches_in(self, state: State, start: Size, end: Size) -> List<Size> {
  // It tests each of those messages, and returns the ones that match, each once and in order.
  claim every index in start..end { Search.is_match(index: index) returned _ }
  claim every index: Size {
    result.has(index) == (Search.is_match(index: index) returned true)
  }

  claim is_rising(result) and every index in result { start <= index < end }

  var matches = List<Size>()
  for next in start..end {
    if @is_match(state, next) { matches.push(next) }
  }

  matches
}

fn Search.is_match(self, state: State, index: Size) -> Bool {
  // **Searching.** A message is found exactly if it's still there, and meets the conditions.
  claim if state.message(@selection.folder, @selection.picture[index].uid) is some(message) {
    every bytes: List<u8> {
      if state.holds(message.content, bytes) and texts_of(bytes, message.facts) returns texts {
        subject = Subject { picture: @selection.picture, index, message, texts }
        result == subject.meets(@query.condition, @query.sets)
      }
    }
  } else {
    not result
  }

  uid = @selection.picture[index].uid
  message = state.message(@selection.folder, uid) else return false
  var candidate = Candidate { state, position: index + 1, uid, message }
  @is_met(@query.condition, edit candidate)
}

fn Search.is_met(self, condition: Condition, edit candidate: Candidate) -> Bool {
  proved require @selection.picture.get(candidate.position - 1)?.uid == candidate.uid
  claim candidate.is_like(old candidate)
  claim every bytes: List<u8> {
    if texts_of(bytes, old candidate.message.facts) returns texts
        and (old candidate).fits(bytes, texts) {
      candidate.fits(bytes, texts)
        and result
          == (old candidate).subject(@selection.picture, texts).meets(condition, @query.sets)
    }
  }

  facts = candidate.message.facts
  match condition {
    :all_of(parts) => not @any_gives(false, parts, edit candidate)
    :any_of(parts) => @any_gives(true, parts, edit candidate)
    :negated(inner) => not @is_met(inner, edit candidate)
    :has_flag(flag) => candidate.message.flags.has(flag)
    :in_set(index) => match @sets[index] {
      (:position, spans) => number_sets.has(spans, candidate.position)
      (:uid, spans) => number_sets.has(spans, candidate.uid)
    }
    :larger(size) => facts.size > size
    :smaller(size) => facts.size < size
    :received(period) => is_in(period, facts.received.date)
    :sent(period) => is_in(period, facts.sent_on)
    :field_has(name, text) => candidate.field_has(name, text)
    :body_has(text) => candidate.body_has(text)
    :message_has(text) => candidate.header_has(text) or candidate.body_has(text)
  }
}

// Whether any of the conditions gives this answer. It stops at the first that does.
fn Search.any_gives(self, answer: Bool, parts: [Condition], edit candidate: Candidate) -> Bool {
  proved require @selection.picture.get(candidate.position - 1)?.uid == candidate.uid
  claim candidate.is_like(old candidate)
  claim every bytes: List<u8> {
    if texts_of(bytes, old candidate.message.facts) returns texts
        and (old candidate).fits(bytes, texts) {
      subject = (old candidate).subject(@selection.picture, texts)
      candidate.fits(bytes, texts)
        and result == any part in parts { subject.meets(part, @query.sets) == answer }
    }
  }

  for at, part in parts {
    invariant every bytes: List<u8> {
      if texts_of(bytes, old candidate.message.facts) returns texts
          and (old candidate).fits(bytes, texts) {
        subject = (old candidate).subject(@selection.picture, texts)
        candidate.fits(bytes, texts)
          and every i in 0..at { subject.meets(parts[i], @query.sets) != answer }
      }
    }

    if @is_met(part, edit candidate) == answer { return true }
  }

  false
}

fn is_in(period: Period, date: time.Date) -> Bool {
  match period {
    :before(day) => date < day
    :on(day) => date == day
    :since(day) => date >= day
  }
}

// A message that's being tested. Its header and its body are read when a condition first needs
// them, and are kept for the rest.
type Candidate {
  state: read State,
  position: Int,
  uid: Uid,
  message: Message,
  headers: mime.Headers? = none,
  field_texts: Map<Text, Text?> = Map(),
  header_text: Text? = none,
  body_text: Text? = none,
}

fn Candidate.first_bytes(self, size: Size) -> List<u8> {
  @state.excerpt(@message.content, ByteRange { start: 0, end: size }).bytes
}

fn Candidate.read_headers(edit self) -> edit mime.Headers {
  if @headers is none {
    @headers = mime.Headers.parse(@first_bytes(@message.facts.header_size))
  }

  edit headers = @headers else panic("they were just read")
  headers
}

fn Candidate.field_has(edit self, name: Str, text: Str) -> Bool {
  if not @field_texts.has(name) {
    field_text = field_text_of(@read_headers(), name)
    @field_texts[name] = field_text
  }

  @field_texts.get(name) is some(some(field)) and field.contains(text)
}

fn Candidate.header_has(edit self, text: Str) -> Bool {
  if @header_text is none { @header_text = header_text_of(@read_headers()) }
  @header_text is some(header) and header.contains(text)
}

fn Candidate.body_has(edit self, text: Str) -> Bool {
  if @body_text is none { @body_text = body_text_of(@first_bytes(@message.facts.size)) }
  @body_text is some(body) and body.contains(text)
}
