// Sets of positions or of permanent numbers, such as 2,4:7,12:*.
import ./syntax { bad, Reader }

type Bound = number(u32) | last

// A set as the client wrote it. A range may be written in either direction.
pub type NumberSet { ranges: List<(Bound, Bound)> }

pub fn parse(edit reader: Reader) -> NumberSet {
  var ranges = List<(Bound, Bound)>()
  loop {
    first = parse_bound(edit reader)
    ranges.push((first, if reader.eat(':') { parse_bound(edit reader) } else { first }))
    if not reader.eat(',') { return NumberSet { ranges } }
  }
}

fn parse_bound(edit reader: Reader) -> Bound {
  if reader.eat('*') { return :last }
  number = reader.number()
  if number == 0 { fail bad("Messages are numbered from 1") }
  :number(number)
}

fn Bound.value(self, last: Int) -> Int {
  match self {
    :number(number) => number
    :last => last
  }
}

pub fn NumberSet.has_star(self) -> Bool {
  @ranges.any(((from, to)) => from is :last or to is :last)
}

// Whether the client wrote one of these numbers, by itself or as an end of a range.
pub fn NumberSet.mentions(self, span: Span) -> Bool {
  @ranges.any(((from, to)) => [from, to].any(bound => {
    bound is :number(number) and span.low <= number <= span.high
  }))
}

// Both ends are included.
pub data Span { low: Int, high: Int }

// Whether the set has this number, by RFC 3501. `last` is what * stands for.
pub spec fn NumberSet.names(self, number: Int, last: Int) -> Bool {
  any (from, to) in @ranges {
    a = if from is :number(written) { Int(written) } else { last }
    b = if to is :number(written) { Int(written) } else { last }
    a <= number <= b or b <= number <= a
  }
}

pub spec fn cover(spans: [Span], number: Int) -> Bool {
  any span in spans { span.low <= number <= span.high }
}

// They're in order, and don't overlap.
pub spec fn are_apart(spans: [Span]) -> Bool {
  every i in 0..spans.size {
    spans[i].low <= spans[i].high and every j in i + 1..spans.size { spans[i].high < spans[j].low }
  }
}

pub fn NumberSet.spans(self, last: Int) -> List<Span> {
  claim are_apart(result)
  claim every number: Int { cover(result, number) == @names(number, last) }

  spans = @ranges.map(((from, to)) => Span {
    low: min(from.value(last), to.value(last)),
    high: max(from.value(last), to.value(last)),
  })

  sorted = spans.sorted_by(span => span.low)
  var merged = List<Span>()
  for at, span in sorted {
    invariant every i in 0..merged.size {
      every j in at..sorted.size { merged[i].low <= sorted[j].low }
    }

    invariant every number: Int { cover(merged, number) == cover(sorted[..at], number) }

    if edit merged.last() is some(previous) and span.low <= previous.high {
      previous.high = max(previous.high, span.high)
    } else {
      merged.push(span)
    }
  }

  merged
}

pub fn has(spans: [Span], number: Int) -> Bool {
  claim if are_apart(spans) { result == cover(spans, number) }

  spans.get(spans.partition_point(span => span.high < number)) is some(span) and span.low <= number
}

// Writes numbers that are in order as a set, such as 2:4,7.
pub fn written(numbers: [Int]) -> Text {
  var spans = List<Span>()
  for number in numbers {
    if edit spans.last() is some(previous) and number == previous.high + 1 {
      previous.high = number
    } else {
      spans.push(Span { low: number, high: number })
    }
  }

  spans
    .map(span => if span.low == span.high { "{span.low}" } else { "{span.low}:{span.high}" })
    .join(",")
}
