// A message's flags, and the ways that a client can change them.
import ./syntax { bad, Reader }

// The bits are saved, so they must stay as they are.
pub table Flag | bit: u8 | text: Str {
  answered     | 1       | `\Answered`
  flagged      | 2       | `\Flagged`
  deleted      | 4       | `\Deleted`
  seen         | 8       | `\Seen`
  draft        | 16      | `\Draft`
}

pub data Flags { bits: u8 = 0 } where bits < 32

pub const all_flags = Flags { bits: 31 }

pub fn Flags.of(flag: Flag) -> Flags { Flags { bits: flag.bit } }

pub fn Flags.has(self, flag: Flag) -> Bool { (@bits & flag.bit) != 0 }

// Returns them as a response has them, in parentheses.
pub fn Flags.listed(self) -> Text {
  "({Flag.all.filter(flag => @has(flag)).map(flag => flag.text).join(" ")})"
}

pub type FlagChange = add(Flags) | remove(Flags) | replace(Flags)

pub fn Flags.after(self, change: FlagChange) -> Flags {
  // Adding or removing flags leaves the others alone.
  claim every flag: Flag {
    result.has(flag) == match change {
      :add(named) => @has(flag) or named.has(flag)
      :remove(named) => @has(flag) and not named.has(flag)
      :replace(named) => named.has(flag)
    }
  }

  match change {
    :add(named) => Flags { bits: @bits | named.bits }
    :remove(named) => Flags { bits: @bits & ~named.bits }
    :replace(named) => named
  }
}

// Reads flags with spaces between them, which may be in parentheses. Keywords such as $Junk are
// ignored, which RFC 3501 allows since PERMANENTFLAGS doesn't offer them.
pub fn parse(edit reader: Reader) -> Flags {
  var flags = Flags {}
  is_enclosed = reader.eat('(')
  if is_enclosed and reader.eat(')') { return flags }
  loop {
    is_keyword = not reader.eat('\\')
    name = reader.keyword()
    if not is_keyword {
      flag = Flag.from_name(name.lower_ascii()) else fail bad("That flag can't be set")
      flags = flags.after(:add(Flags.of(flag)))
    }

    if not reader.eat(' ') { break }
  }

  if is_enclosed { reader.skip(')') }
  flags
}
