// What's kept in memory about each message. Its bytes are on disk.
import time
import zone
import extra/mime
import ./dates { DateTime }
import ./flags { Flags }
import ./refusal { No }

pub const max_message_size = 50 << 20
const max_header_size = 1 << 20  // A header's addresses take far more memory than its bytes.

// A message's permanent number.
pub type Uid = Int where 1 <= it < 1 << 32

pub type MessageSize = Int where 0 <= it <= max_message_size

// Names a message's bytes, which its copies share.
pub type ContentId = distinct Int

pub data Message {
  flags: Flags,
  content: ContentId,
  facts: Facts,
  filed_at: Moment? = none,  // when it came into its folder, which early versions didn't save
}

// What never changes about a message.
pub data Facts {
  size: MessageSize,
  header_size: MessageSize,  // This includes the blank line.
  received: DateTime,
  sent_on: time.Date,  // from the Date field, or if that can't be read, from `received`
} where header_size <= size

pub fn Facts.of(bytes: [u8], received: DateTime) -> Facts {
  require bytes.size <= max_message_size

  headers = mime.Headers.parse(bytes)
  if headers.raw.size > max_header_size { fail No.too_big }

  // The parser reads a leap second as the second after it, which may be on the next day.
  written = (headers.get_text("date") else "").replace(":59:60", ":59:59")
  sent = zone.parse_email_date(written)
  Facts {
    size: bytes.size,
    header_size: headers.raw.size,
    received,
    sent_on: sent?.local_time().date else received.date,
  }
}
