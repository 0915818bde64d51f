// Finds the messages that meet a search's conditions.
import time
import unicode
import extra/mime
import ./conditions { Condition, Period, Query }
import ./messages { Message, Uid }
import ./number_sets { Span }
import ./sections { ByteRange }
import ./selection { Numbering, Selection }
import ./state { State }

// A query whose stars have been replaced by numbers.
pub type Search { condition: Condition, sets: List<(Numbering, List<Span>)> }

pub fn Search.new(query: Query, selection: Selection) -> Search {
  Search {
    condition: query.condition,
    sets: query.sets.map(targets => (targets.by, selection.spans_of(targets))),
  }
}

// Returns the matches in start..end of the client's picture. A message that has been purged matches
// nothing. This may wait for the disk, so call it inside `store.read_state`.
pub fn Search.matches_in(
  self,
  state: State,
  selection: Selection,
  start: Size,
  end: Size,
) -> List<Size> {
  var matches = List<Size>()
  for index in start..end {
    uid = selection.picture[index].uid
    message = state.message(selection.folder, uid) else continue
    var candidate = Candidate { state, position: index + 1, uid, message }
    if @is_met(@condition, edit candidate) { matches.push(index) }
  }

  matches
}

fn Search.is_met(self, condition: Condition, edit candidate: Candidate) -> Bool {
  facts = candidate.message.facts
  match condition {
    :all_of(parts) => parts.all(part => @is_met(part, edit candidate))
    :any_of(parts) => parts.any(part => @is_met(part, edit candidate))
    :negated(inner) => not @is_met(inner, edit candidate)
    :has_flag(flag) => candidate.message.flags.has(flag)
    :in_set(index) => match @sets[index] {
      (:position, spans) => number_sets.has(spans, candidate.position)
      (:uid, spans) => number_sets.has(spans, candidate.uid)
    }
    :larger(size) => facts.size > size
    :smaller(size) => facts.size < size
    :received(period) => is_in(period, facts.received.date)
    :sent(period) => is_in(period, facts.sent_on)
    :field_has(name, text) => candidate.field_has(name, text)
    :body_has(text) => candidate.body_has(text)
    :message_has(text) => candidate.header_has(text) or candidate.body_has(text)
  }
}

fn is_in(period: Period, date: time.Date) -> Bool {
  match period {
    :before(day) => date < day
    :on(day) => date == day
    :since(day) => date >= day
  }
}

// A message that's being tested. Its header and its body are read when a condition first needs
// them, and are kept for the rest.
type Candidate {
  state: read State,
  position: Int,
  uid: Uid,
  message: Message,
  headers: mime.Headers? = none,
  header_text: Text? = none,
  body_text: Text? = none,
}

fn Candidate.first_bytes(self, size: Size) -> List<u8> {
  @state.excerpt(@message.content, ByteRange { start: 0, end: size }).bytes
}

fn Candidate.read_headers(edit self) -> edit mime.Headers {
  if @headers is none {
    @headers = mime.Headers.parse(@first_bytes(@message.facts.header_size))
  }

  edit headers = @headers else panic("they were just read")
  headers
}

fn Candidate.field_has(edit self, name: Str, text: Str) -> Bool {
  @read_headers().get_all(name).any(value => {
    unicode.fold_full(mime.decode_header_text(value)).contains(text)
  })
}

fn Candidate.header_has(edit self, text: Str) -> Bool {
  if @header_text is none { @header_text = unicode.fold_full(decoded(@read_headers())) }
  @header_text is some(header) and header.contains(text)
}

fn Candidate.body_has(edit self, text: Str) -> Bool {
  if @body_text is none {
    bytes = @first_bytes(@message.facts.size)

    // A malformed message is searched as far as it can be read.
    (root, _) = mime.parse(bytes, mime.Limits {})
    var all_text = ""
    add_text_of(root, edit all_text)
    @body_text = unicode.fold_full(all_text)
  }

  @body_text is some(body) and body.contains(text)
}

fn decoded(headers: mime.Headers) -> Text {
  headers.fields()
    .map(field => "{field.name}: {mime.decode_header_text(field.unfolded_value())}\n")
    .join("")
}

// That's every text part, and the headers of attached messages, but not other files.
fn add_text_of(part: mime.Part, edit out: Text) {
  if sections.attached_message(part) is some(inner) { out.add(decoded(inner.headers)) }
  for inner in part.parts { add_text_of(inner, edit out) }
  if part.headers.content_type().starts_with("text/") {
    out.add(part.text_lossy())
    out.push('\n')
  }
}
