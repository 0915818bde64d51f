// Sets of positions or of permanent numbers, such as 2,4:7,12:*.
import ./syntax { bad, Reader }

type Bound = number(u32) | last

// A set as the client wrote it. A range may be written in either direction.
pub type NumberSet { ranges: List<(Bound, Bound)> }

pub fn parse(edit reader: Reader) -> NumberSet {
  var ranges = List<(Bound, Bound)>()
  loop {
    first = parse_bound(edit reader)
    ranges.push((first, if reader.eat(':') { parse_bound(edit reader) } else { first }))
    if not reader.eat(',') { return NumberSet { ranges } }
  }
}

fn parse_bound(edit reader: Reader) -> Bound {
  if reader.eat('*') { return :last }
  number = reader.number()
  if number == 0 { fail bad("Messages are numbered from 1") }
  :number(number)
}

fn Bound.value(self, last: Int) -> Int {
  match self {
    :number(number) => number
    :last => last
  }
}

// Both ends are included.
pub data Span { low: Int, high: Int }

// Returns spans that are in order and don't overlap. `last` is what * stands for.
pub fn NumberSet.spans(self, last: Int) -> List<Span> {
  spans = @ranges.map(((from, to)) => Span {
    low: min(from.value(last), to.value(last)),
    high: max(from.value(last), to.value(last)),
  })

  var merged = List<Span>()
  for span in spans.sorted_by(span => span.low) {
    if edit merged.last() is some(previous) and span.low <= previous.high {
      previous.high = max(previous.high, span.high)
    } else {
      merged.push(span)
    }
  }

  merged
}

// `spans` is from `NumberSet.spans`.
pub fn has(spans: [Span], number: Int) -> Bool {
  spans.get(spans.partition_point(span => span.high < number)) is some(span) and span.low <= number
}

// Writes numbers that are in order as a set, such as 2:4,7.
pub fn written(numbers: [Int]) -> Text {
  var spans = List<Span>()
  for number in numbers {
    if edit spans.last() is some(previous) and number == previous.high + 1 {
      previous.high = number
    } else {
      spans.push(Span { low: number, high: number })
    }
  }

  spans
    .map(span => if span.low == span.high { "{span.low}" } else { "{span.low}:{span.high}" })
    .join(",")
}
