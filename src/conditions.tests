import ./refusal { Bad }

fn condition_in(text: Str) -> Condition {
  var reader = Reader(text)
  query = parse(edit reader)
  reader.end()
  query.condition
}

test "OR takes two conditions, NOT takes one, and parentheses group several" {
  expect condition_in("or not seen (larger 5 FROM Ann) undraft") == :all_of([
    :any_of([:negated(:has_flag(:seen)), :all_of([:larger(5), :field_has("from", "ann")])]),
    :negated(:has_flag(:draft)),
  ])
}

test "a word that's sought needs no quotes, whatever its letters" {
  word = each("müller", "élan", "да")
  expect condition_in("(BODY {word}) TO {word}") == condition_in("(BODY \"{word}\") TO \"{word}\"")

  var reader = Reader(concat(["BODY m", [0xfc], "ller"]))
  expect parse(edit reader) fails Bad { reason: "Expected UTF-8" }
}

test "a malformed condition is refused" {
  for text in [
    "", "()", "(SEEN", "OR SEEN", "NOT", "UNUNSEEN", "LARGER x", "ON 1-Foo-2026", "HUGE 1",
  ] {
    expect condition_in(text) fails Bad { .. }
  }

  expect condition_in("CHARSET KOI8-R ALL") fails No.bad_charset
  expect condition_in("charset utf-8 ALL") == condition_in("ALL")
}

test "conditions nest deeply, but not without end" {
  _ = condition_in("OR SEEN ".repeat(900) + "DRAFT")
  expect condition_in(each("(", "NOT ").repeat(16_000) + "ALL") fails Bad { .. }
}
