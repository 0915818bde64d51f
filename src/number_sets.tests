import ./refusal { Bad }

fn set_of(text: Str) -> NumberSet {
  var reader = Reader(text)
  set = parse(edit reader)
  reader.end()
  set
}

test "a set is made of numbers from 1, stars and ranges" {
  expect set_of("9,4:2,3,20:*").spans(12).map(span => (span.low, span.high))
    == [(2, 4), (9, 9), (12, 20)]
  expect set_of(each("", "0", "1:", "1,", ":2", "1:2:3", "-1", "4294967296")) fails Bad { .. }
}

type Small = Int where 1 <= it <= 12

test "each number in a set is in just one span" (ranges: List<(Small, Small)>) {
  if ranges.is_empty() { return }
  spans = set_of(ranges.map(((from, to)) => "{from}:{to}").join(",")).spans(12)
  expect spans.map(span => span.low).is_sorted()
  for number in 0..=13 {
    is_named = ranges.any(((from, to)) => from <= number <= to or to <= number <= from)
    expect has(spans, number) == is_named
    expect spans.count(span => span.low <= number <= span.high) == if is_named { 1 } else { 0 }
  }
}

expect written([1, 3, 4, 5, 7, 8]) == "1,3:5,7:8"
