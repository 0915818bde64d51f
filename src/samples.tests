// Builds mail of many shapes, sound and damaged, along with what a client should find in it.
import codec

pub type Shape =
  | text
  | file
  | multipart(first: Shape, others: List<Shape>)
  | attached(Shape)
  | attached_in_base64(Shape)
  | boundary_unnamed
  | boundary_absent

// A part that a client sees as having no parts of its own.
pub data Leaf { path: List<Int>, body: Text }

pub data Sample { header: Text, body: Text, leaves: List<Leaf> }

pub fn Sample.source(self) -> Text { "{@header}\r\n\r\n{@body}" }

pub fn message_of(shape: Shape) -> Sample {
  var count = 0
  message_at(shape, [], edit count)
}

// A message that isn't a multipart has its body as part 1.
fn message_at(shape: Shape, path: [Int], edit count: Int) -> Sample {
  part_at(shape, if shape is :multipart(_, _) { copy path } else { path + [1] }, edit count)
}

// `count` makes each part's word and boundary different from the rest.
fn part_at(shape: Shape, path: [Int], edit count: Int) -> Sample {
  count += 1
  word = "<word{count}>"
  match shape {
    :text => leaf("text/plain", word, path)
    :file => leaf("image/png", word, path)
    :boundary_unnamed => leaf("multipart/mixed", word, path)
    :boundary_absent => leaf("multipart/mixed; boundary=absent", word, path)
    :multipart(first, others) => multipart_at([first] + others, path, edit count)
    :attached(inner) => {
      message = message_at(inner, path, edit count)
      Sample { ..message, header: "Content-Type: message/rfc822", body: message.source() }
    }
    :attached_in_base64(inner) => {
      message = message_at(inner, path, edit count)
      leaf(
        "message/rfc822\r\nContent-Transfer-Encoding: base64",
        codec.base64(message.source()),
        path,
      )
    }
  }
}

fn leaf(content_type: Str, body: Str, path: [Int]) -> Sample {
  Sample { header: "Content-Type: {content_type}", body, leaves: [Leaf { path, body }] }
}

fn multipart_at(shapes: [Shape], path: [Int], edit count: Int) -> Sample {
  boundary = "b{count}b"
  var whole = Sample {
    header: "Content-Type: multipart/mixed; boundary={boundary}",
    body: "",
    leaves: [],
  }

  for index, shape in shapes {
    inner = part_at(shape, path + [index + 1], edit count)
    whole.body.add("--{boundary}\r\n{inner.source()}\r\n")
    whole.leaves.append(inner.leaves)
  }

  whole.body.add("--{boundary}--")
  whole
}
