// Builds mail of many shapes, sound and damaged, along with what a client should find in it.
import codec

pub type Shape =
  | text
  | file
  | delivery_status(is_global: Bool)
  | multipart(first: Shape, others: List<Shape>)
  | attached(Shape)
  | attached_in_base64(Shape)
  | boundary_unnamed
  | boundary_absent

// A part that a client sees as having no parts of its own.
pub data Leaf { path: List<Int>, body: Text }

// Each word is in the sample once, and only those in files should be hidden from a search.
pub data Word { text: Text, is_in_file: Bool }

pub data Sample { header: Text, body: Text, leaves: List<Leaf> = [], words: List<Word> = [] }

pub fn Sample.source(self) -> Text { "{@header}\r\n\r\n{@body}" }

pub fn message_of(shape: Shape) -> Sample {
  var count = 0
  message_at(shape, [], edit count)
}

// A message that isn't a multipart has its body as part 1.
fn message_at(shape: Shape, path: [Int], edit count: Int) -> Sample {
  part_at(shape, if shape is :multipart(_, _) { copy path } else { path + [1] }, edit count)
}

// `count` makes each part's words and boundary different from the rest. Every part has two names.
fn part_at(shape: Shape, path: [Int], edit count: Int) -> Sample {
  var part = unnamed_part_at(shape, path, edit count)
  for (before, key) in [("", "name"), ("\r\nContent-Disposition: inline", "filename")] {
    count += 1
    name = "<dir/{key}{count}>"
    part.header.add("{before}; {parameter(key, name, style: count % 5)}")
    part.words.push(Word { text: name, is_in_file: false })
  }

  part
}

fn parameter(key: Str, value: Str, style: Int) -> Text {
  match style {
    0 => "{key}*=utf-8''{value.percent_encode()}"
    1 => "{key}*0=\"{value[..3]}\";\r\n\t{key}*1=\"{value[3..]}\""
    2 => "{key}*1=\"{value[3..]}\"; {key}*0*=iso-8859-1'en'{value[..3].percent_encode()}"
    3 => "{key}=\"=?utf-8?B?{codec.base64(value)}?=\""
    else => "{key.upper_ascii()}=\"{value}\""
  }
}

// Its header ends with its Content-Type.
fn unnamed_part_at(shape: Shape, path: [Int], edit count: Int) -> Sample {
  count += 1
  word = Word { text: "<word{count}>", is_in_file: shape is :file }
  match shape {
    :text => leaf("text/plain", word.text, path, [word])
    :file => leaf("image/png", word.text, path, [word])
    :delivery_status(is_global) => {
      subtype = if is_global { "global-delivery-status" } else { "delivery-status" }
      leaf("message/{subtype}", "Action: failed\r\n\r\nStatus: {word.text}", path, [word])
    }
    :boundary_unnamed => leaf("multipart/mixed", word.text, path, [word])
    :boundary_absent => leaf("multipart/mixed; boundary=absent", word.text, path, [word])
    :multipart(first, others) => multipart_at([first] + others, path, edit count)
    :attached(inner) => {
      message = with_subject(message_at(inner, path, edit count), word)
      Sample { ..message, header: "Content-Type: message/rfc822", body: message.source() }
    }
    :attached_in_base64(inner) => {
      message = with_subject(message_at(inner, path, edit count), word)
      whole = leaf("message/rfc822", codec.base64(message.source()), path, message.words)
      Sample { ..whole, header: "Content-Transfer-Encoding: base64\r\n{whole.header}" }
    }
  }
}

fn with_subject(message: Sample, word: Word) -> Sample {
  Sample {
    ..message,
    header: "Subject: {word.text}\r\n{message.header}",
    words: message.words + [word],
  }
}

fn leaf(content_type: Str, body: Str, path: [Int], words: [Word]) -> Sample {
  Sample { header: "Content-Type: {content_type}", body, leaves: [Leaf { path, body }], words }
}

fn multipart_at(shapes: [Shape], path: [Int], edit count: Int) -> Sample {
  boundary = "b{count}b"
  var whole = Sample { header: "Content-Type: multipart/mixed; boundary={boundary}", body: "" }

  for index, shape in shapes {
    inner = part_at(shape, path + [index + 1], edit count)
    whole.body.add("--{boundary}\r\n{inner.source()}\r\n")
    whole.leaves.append(inner.leaves)
    whole.words.append(inner.words)
  }

  whole.body.add("--{boundary}--")
  whole
}
