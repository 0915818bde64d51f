import ./refusal { Bad }

fn flags_in(text: Str) -> Flags {
  var reader = Reader(text)
  flags = parse(edit reader)
  reader.end()
  flags
}

test "flags are read in any case, and keywords are ignored" {
  expect flags_in(`(\SEEN $Junk \answered \Seen)`).listed() == `(\Answered \Seen)`
  expect flags_in(`\Deleted \Draft`).listed() == `(\Deleted \Draft)`
  expect flags_in(`(Seen)`).listed() == "()"
  expect flags_in(each(`(\Recent)`, `(\Seen`, `(\Seen )`, `\`, "")) fails Bad { .. }
}

test "flags read back as they were listed" (flags: Flags) {
  expect flags_in(flags.listed()) == flags
}
