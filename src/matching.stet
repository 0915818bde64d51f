// What it means for a message to meet a search's conditions, by RFC 3501. Only proofs use this.
part of search

// The message at one index of the client's picture.
spec data Subject { picture: [Entry], index: Int, message: Message, texts: Texts }

spec fn Subject.meets(self, condition: Condition, sets: [Targets]) -> Bool {
  facts = @message.facts
  match condition {
    :all_of(parts) => every part in parts { @meets(part, sets) }
    :any_of(parts) => any part in parts { @meets(part, sets) }
    :negated(inner) => not @meets(inner, sets)
    :has_flag(flag) => @message.flags.has(flag)
    :in_set(index) => sets.get(index) is some(targets) and targets.include(@picture, @index)
    :larger(size) => size < facts.size
    :smaller(size) => facts.size < size
    :received(period) => falls_in(facts.received.date, period)
    :sent(period) => falls_in(facts.sent_on, period)
    :field_has(name, text) =>
      field_text_of(@texts.headers, name) is some(field) and field.contains(text)
    :body_has(text) => @texts.body.contains(text)
    :message_has(text) => @texts.header.contains(text) or @texts.body.contains(text)
  }
}

spec fn falls_in(date: time.Date, period: Period) -> Bool {
  match period {
    :before(day) => date < day
    :on(day) => date == day
    :since(day) => not (date < day)
  }
}

// All that a search could read from a message. The decoding is the code's own, and is only tested.
data Texts { headers: mime.Headers, header: Text, body: Text }

fn texts_of(bytes: [u8], facts: Facts) -> Texts {
  headers = mime.Headers.parse(bytes[..facts.header_size])
  Texts { headers, header: header_text_of(headers), body: body_text_of(bytes[..facts.size]) }
}

// ## What a Candidate stands for

spec fn Candidate.subject(self, picture: [Entry], texts: Texts) -> Subject {
  Subject { picture, index: @position - 1, message: @message, texts }
}

// Whether these are its message's bytes, and all that it has kept agrees with their texts.
spec fn Candidate.fits(self, bytes: [u8], texts: Texts) -> Bool {
  @state.holds(@message.content, bytes)
    and (if @headers is some(headers) { identical(headers, texts.headers) })
    and (every name: Text {
      if @field_texts.get(name) is some(text) { text == field_text_of(texts.headers, name) }
    })
    and (if @header_text is some(text) { text == texts.header })
    and (if @body_text is some(text) { text == texts.body })
}

spec fn Candidate.is_like(self, earlier: Candidate) -> Bool {
  @position == earlier.position and @uid == earlier.uid and identical(@message, earlier.message)
}
