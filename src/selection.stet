// The folder that a session has open, and its client's picture of it. Positions in commands are
// looked up in that picture, and never in the folder itself, which other clients may have changed.
import ./flags { all_flags, Flags }
import ./messages { Uid }
import ./notices { Entry, Notice }
import ./number_sets { NumberSet, Span }
import ./state { FolderId, State }
import ./syntax { bad }

// Whether a command names messages by their positions or, after UID, by their permanent numbers.
pub type Numbering = position | uid

pub data Targets { set: NumberSet, by: Numbering }

pub type Selection {
  pub readonly folder: FolderId,
  pub readonly is_read_only: Bool,
  pub readonly picture: List<Entry>,  // what the client has been told
  revision: Int,                      // the folder's, when the picture was last brought up to date
  is_holding_purges: Bool = false,
}

pub fn Selection.new(state: State, folder: FolderId, is_read_only: Bool) -> Selection {
  Selection { folder, is_read_only, picture: state.list(folder), revision: state.revision(folder) }
}

// Changing flags and purging both take one of these, and only `writable` makes one.
pub check Writable { pub folder: FolderId }

pub fn Selection.writable(self) -> Writable? {
  claim if result is some(allowed) {
    not @is_read_only and allowed.folder == @folder
  } else {
    @is_read_only
  }

  if @is_read_only { none } else { Writable { folder: @folder } }
}

// The untagged responses to SELECT or EXAMINE. Pass the state that the selection was made from.
pub fn Selection.description(self, state: State) -> Text {
  permanent_flags = if @is_read_only { Flags {} } else { all_flags }
  var lines = "* FLAGS {all_flags.listed()}\r\n* {@picture.size} EXISTS\r\n* 0 RECENT\r\n"
  if @picture.find_where(entry => not entry.flags.has(:seen)) is some(index) {
    lines.add("* OK [UNSEEN {index + 1}] First unseen\r\n")
  }

  lines.add("* OK [PERMANENTFLAGS {permanent_flags.listed()}] Flags that can change\r\n")
  lines.add("* OK [UIDVALIDITY {state.validity()}] Numbers are valid\r\n")
  lines.add("* OK [UIDNEXT {state.next_uid(@folder)}] Next number\r\n")
  lines
}

// Returns the set's numbers, with * as the last message that the client knows of.
pub fn Selection.spans_of(self, targets: Targets) -> List<Span> {
  match targets.by {
    :position => targets.set.spans(@picture.size)
    :uid => targets.set.spans(@picture.last()?.uid else 0)
  }
}

// Returns where the targets are in the picture, in order.
pub fn Selection.indexes_of(self, targets: Targets) -> List<Size> {
  var indexes = List<Size>()
  for span in @spans_of(targets) {
    match targets.by {
      :position => {
        if span.low < 1 or span.high > @picture.size {
          fail bad("There's no message at that position")
        }

        for position in span.low..=span.high { indexes.push(position - 1) }
      }
      :uid => {
        start = @picture.partition_point(entry => entry.uid < span.low)
        end = @picture.partition_point(entry => entry.uid <= span.high)
        for index in start..end { indexes.push(index) }
      }
    }
  }

  indexes
}

pub fn Selection.uids_at(self, indexes: [Size]) -> List<Uid> {
  indexes.map(index => @picture[index].uid)
}

// Records what the client now takes a message's flags to be.
pub fn Selection.record_flags(edit self, index: Size, flags: Flags) {
  @picture[index].flags = flags
}

// Brings the picture up to date, and returns the notices that do the same for the client. If it
// would take a purge notice and positions may not shift, all of the news waits for a later call.
pub fn Selection.catch_up(edit self, state: State, may_shift: Bool) -> List<Notice> {
  // The client's picture and the session's stay the same.
  claim notices.picture_after(old @picture, result, @picture) is some(picture)
    and picture == @picture

  // **Positions.** No purge is announced while the client relies on them.
  claim may_shift or every notice in result { notice is not :purged(_, _) }

  // Otherwise, any change to the folder is.
  claim if may_shift and state.revision(@folder) != old @revision {
    @picture == state.list(@folder)
  }

  if state.revision(@folder) == @revision or (@is_holding_purges and not may_shift) { return [] }
  current = state.list(@folder)
  news = notices.between(@picture, current)
  @is_holding_purges = not may_shift and news.any(notice => notice is :purged(_, _))
  if @is_holding_purges { return [] }

  @picture = current
  @revision = state.revision(@folder)
  news
}
