// Works out the notices that turn a client's picture of a folder into the server's list.
import ./flags { Flags }
import ./messages { Uid }

// One message in a folder's list. Its position is its index plus 1.
pub data Entry { uid: Uid, flags: Flags }

pub type Notice =
  | purged(position: Int, uid: Uid)  // The client is only sent the position.
  | flags_changed(position: Int, entry: Entry)
  | grew_to(count: Int)

pub fn Notice.line(self) -> Text {
  match self {
    :purged(position, _) => "* {position} EXPUNGE\r\n"
    :flags_changed(position, entry) => {
      "* {position} FETCH (UID {entry.uid} FLAGS {entry.flags.listed()})\r\n"
    }
    :grew_to(count) => "* {count} EXISTS\r\n"
  }
}

pub fn text_of(notices: [Notice]) -> Text {
  claim result.bytes == notices.flat_map(notice => notice.line().bytes)

  var text = ""
  for notice in notices { text.add(notice.line()) }
  text
}

pub fn between(known: [Entry], current: [Entry]) -> List<Notice> {
  // **Purge notices.** Applying the notices in order leaves the client with exactly the server's
  // list, and each names a position that the client has at that moment.
  claim picture_after(known, result, current) is some(picture) and picture == current

  // The client is never told that a message has gone while it's still in the folder.
  claim if only_grew_at_its_end(known, current) {
    every notice in result {
      if notice is :purged(_, uid) {
        every entry in current { entry.uid != uid }
      }
    }
  }

  // Nothing but a purge moves a message.
  claim (any notice in result { notice is :purged(_, _) }) or keeps_positions(known, current)

  spec is_ordinary = only_grew_at_its_end(known, current)
  var notices = List<Notice>(), kept = 0
  for at, entry in known {
    invariant picture_after(known, notices, current) is some(picture)
      and picture == current[..kept] + known[at..]

    invariant (any notice in notices { notice is :purged(_, _) })
      or (kept == at and keeps_positions(known[..at], current))

    // The two lists are being merged in order, so a message that isn't next in `current` has gone.
    invariant if is_ordinary {
      (every i in 0..kept {
        every j in at..known.size { current[i].uid < known[j].uid }
      })
        and (every i in kept..current.size {
          every j in 0..at { known[j].uid < current[i].uid }
        })
    }

    // Each purge has moved this message down, so it comes straight after those that were kept.
    position = kept + 1
    if current.get(kept) is some(latest) and latest.uid == entry.uid {
      if latest.flags != entry.flags { notices.push(:flags_changed(position, latest)) }
      kept += 1
    } else {
      notices.push(:purged(position, entry.uid))
    }
  }

  if kept < current.size { notices.push(:grew_to(current.size)) }
  notices
}

// ## What a client does, by RFC 3501

// It's none if a notice makes no sense to the client.
pub spec fn picture_after(known: [Entry], notices: [Notice], current: [Entry]) -> [Entry]? {
  last = notices.last() else return known
  picture = try picture_after(known, notices[..notices.size - 1], current)
  match last {
    :purged(position, uid) => {
      if not (1 <= position <= picture.size and picture[position - 1].uid == uid) { return none }
      picture[..position - 1] + picture[position..]
    }
    :flags_changed(position, entry) => {
      if not (1 <= position <= picture.size and picture[position - 1].uid == entry.uid) {
        return none
      }

      picture[..position - 1] + [entry] + picture[position..]
    }

    // The client fetches the messages at the new positions.
    :grew_to(count) => {
      if not (picture.size < count <= current.size) { return none }
      picture + current[picture.size..count]
    }
  }
}

// Both lists are in order, and new messages have higher numbers than the known ones.
spec fn only_grew_at_its_end(known: [Entry], current: [Entry]) -> Bool {
  is_ascending(known) and is_ascending(current) and every entry in current {
    (any earlier in known { earlier.uid == entry.uid })
      or (every earlier in known { earlier.uid < entry.uid })
  }
}

// Whether each of the earlier messages is still at the same position.
pub spec fn keeps_positions(earlier: [Entry], later: [Entry]) -> Bool {
  earlier.size <= later.size and every i in 0..earlier.size { later[i].uid == earlier[i].uid }
}

pub spec fn is_ascending(entries: [Entry]) -> Bool {
  every i in 0..entries.size {
    every j in i + 1..entries.size { entries[i].uid < entries[j].uid }
  }
}
