// The folder that a session has open, and its client's picture of it. Positions in commands are
// looked up in that picture, and never in the folder itself, which other clients may have changed.
import ./flags { all_flags, Flags }
import ./messages { ContentId, Uid }
import ./notices { Entry, Notice }
import ./number_sets { NumberSet, Span }
import ./outlines { Outline }
import ./state { FolderId, State }
import ./syntax { bad }

// Whether a command names messages by their positions or, after UID, by their permanent numbers.
pub type Numbering = position | uid

pub data Targets { set: NumberSet, by: Numbering }

pub type Selection {
  pub readonly user: Text,  // the folder's owner
  pub readonly folder: FolderId,
  pub readonly is_read_only: Bool,
  pub readonly picture: List<Entry>,         // what the client has been told
  pub readonly read_from: ProofOnly<State>,  // the version that the picture was last read from

  // The folder's revision in that version, or none if flags in the picture have changed since.
  revision: Int?,
  is_holding_purges: Bool = false,

  // A client downloads a large part a range at a time, and finding it means reading all of its
  // message. So the latest outline is kept. It can't go stale, since a content never changes.
  latest_outline: (ContentId, Outline)? = none,
}
  claim @read_from.has_numbers(@folder, @picture)
  claim if @revision is some(revision) {
    revision == @read_from.revision(@folder) and @read_from.has_list(@folder, @picture)
  }

  claim every method {
    @user == old @user and @folder == old @folder and @is_read_only == old @is_read_only
  }

  // A message only moves, comes or goes along with a notice.
  claim every method except [catch_up] {
    identical(@read_from, old @read_from)
      and @picture.size == old @picture.size
      and notices.keeps_positions(old @picture, @picture)
  }

pub fn Selection.new(state: State, user: Str, folder: FolderId, is_read_only: Bool) -> Selection {
  proved require state.owner(folder) == user
  claim result.user == user and result.folder == folder and result.is_read_only == is_read_only
  claim state.has_list(folder, result.picture) and identical(result.read_from, state)

  Selection {
    user,
    folder,
    is_read_only,
    picture: state.list(folder),
    read_from: proof_only(state),
    revision: state.revision(folder),
  }
}

// Changing flags and purging both take one of these, and only `writable` makes one.
pub check Writable { pub user: Text, pub folder: FolderId }

pub fn Selection.writable(self) -> Writable? {
  claim if result is some(allowed) {
    not @is_read_only and allowed.user == @user and allowed.folder == @folder
  } else {
    @is_read_only
  }

  if @is_read_only { none } else { Writable { user: @user, folder: @folder } }
}

// The untagged responses to SELECT or EXAMINE. Pass the state that the selection was made from.
pub fn Selection.description(self, state: State) -> Text {
  permanent_flags = if @is_read_only { Flags {} } else { all_flags }
  var lines = "* FLAGS {all_flags.listed()}\r\n* {@picture.size} EXISTS\r\n* 0 RECENT\r\n"
  if @picture.find_where(entry => not entry.flags.has(:seen)) is some(index) {
    lines.add("* OK [UNSEEN {index + 1}] First unseen\r\n")
  }

  lines.add("* OK [PERMANENTFLAGS {permanent_flags.listed()}] Flags that can change\r\n")
  lines.add("* OK [UIDVALIDITY {state.validity(@folder)}] Numbers are valid\r\n")
  lines.add("* OK [UIDNEXT {state.next_uid(@folder)}] Next number\r\n")
  lines
}

// Whether the targets include the message at this index of the client's picture. A star is the last
// message that the client knows of.
pub spec fn Targets.include(self, picture: [Entry], index: Int) -> Bool {
  0 <= index < picture.size and match @by {
    :position => @set.names(index + 1, picture.size)
    :uid => @set.names(picture[index].uid, picture[picture.size - 1].uid)
  }
}

// Returns the set's numbers, with * as the last message that the client knows of.
pub fn Selection.spans_of(self, targets: Targets) -> List<Span> {
  match targets.by {
    :position => targets.set.spans(@picture.size)
    :uid => targets.set.spans(@picture.last()?.uid else 0)
  }
}

// Whether the sets mention a message that has arrived since the picture was read. The client has
// then learned its number on another connection, and means that message. It's false if they have a
// position or a star, since news would change what those stand for.
pub fn Selection.lags_behind(self, sets: [Targets], state: State) -> Bool {
  claim if result {
    every targets in sets { targets.by is :uid and not targets.set.has_star() }
  }

  untold = Span { low: (@picture.last()?.uid else 0) + 1, high: state.next_uid(@folder) - 1 }
  sets.all(targets => targets.by is :uid and not targets.set.has_star())
    and sets.any(targets => targets.set.mentions(untold))
}

// Returns where the targets are in the picture.
pub fn Selection.indexes_of(self, targets: Targets) -> List<Size> {
  // **Positions.** It finds just the messages that the client means, each once and in order.
  claim if succeeds {
    every index: Size { result.has(index) == targets.include(@picture, index) }
  }

  claim if succeeds { is_rising(result) }

  // Only a position that the client doesn't have is refused.
  claim fails
    == (targets.by is :position and any position: Int {
      targets.set.names(position, @picture.size) and not (1 <= position <= @picture.size)
    })

  var indexes = List<Size>()
  spans = @spans_of(targets)
  for at, span in spans {
    invariant every index: Size {
      indexes.has(index)
        == (index < @picture.size and number_sets.cover(spans[..at], @number_at(index, targets.by)))
    }

    invariant is_rising(indexes)

    invariant targets.by is :uid
      or every j in 0..at { 1 <= spans[j].low and spans[j].high <= @picture.size }

    prove number_sets.cover(spans, span.low) and number_sets.cover(spans, span.high)
    (start, end) = @stretch_of(span, targets.by)
    spec earlier = indexes
    for index in start..end {
      invariant indexes.size == earlier.size + index - start

      invariant every other: Size {
        indexes.has(other) == (earlier.has(other) or start <= other < index)
      }

      indexes.push(index)
    }
  }

  indexes
}

// Returns the indexes at which the span's messages start and end.
fn Selection.stretch_of(self, span: Span, by: Numbering) -> (Size, Size) {
  proved require span.low <= span.high
  claim fails == (by is :position and (span.low < 1 or span.high > @picture.size))
  claim if succeeds {
    result.0 <= result.1 <= @picture.size and every index in 0..@picture.size {
      (result.0 <= index < result.1) == (span.low <= @number_at(index, by) <= span.high)
    }
  }

  match by {
    :position => {
      if span.low < 1 or span.high > @picture.size {
        fail bad("There's no message at that position")
      }

      (span.low - 1, span.high)
    }
    :uid => (
      @picture.partition_point(entry => entry.uid < span.low),
      @picture.partition_point(entry => entry.uid <= span.high),
    )
  }
}

spec fn Selection.number_at(self, index: Int, by: Numbering) -> Int {
  if by is :uid and @picture.get(index) is some(entry) { entry.uid } else { index + 1 }
}

pub spec fn is_rising(indexes: [Size]) -> Bool {
  every i in 0..indexes.size {
    every j in i + 1..indexes.size { indexes[i] < indexes[j] }
  }
}

// Whether the client takes the targets to include the message that has this number.
pub spec fn Selection.means(self, targets: Targets, uid: Uid) -> Bool {
  any index in 0..@picture.size {
    @picture[index].uid == uid and targets.include(@picture, index)
  }
}

pub fn Selection.uids_at(self, indexes: [Size]) -> List<Uid> {
  claim result.size == indexes.size
  claim every at in 0..indexes.size { @picture.get(indexes[at])?.uid == result[at] }

  indexes.map(index => @picture[index].uid)
}

pub fn Selection.uids_of(self, targets: Targets) -> List<Uid> {
  claim if succeeds {
    every uid: Uid { result.has(uid) == @means(targets, uid) }
  }

  @uids_at(@indexes_of(targets))
}

// Records what the client now takes a message's flags to be.
pub fn Selection.record_flags(edit self, index: Size, flags: Flags) {
  if @picture[index].flags == flags { return }
  @revision = none
  @picture[index].flags = flags
}

pub fn Selection.outline_of(self, content: ContentId) -> Outline? {
  (known, outline) = try @latest_outline
  if known == content { outline } else { none }
}

pub fn Selection.keep_outline(edit self, content: ContentId, outline: Outline) {
  @latest_outline = (content, outline)
}

// Brings the picture up to date, and returns the notices that do the same for the client. If it
// would take a purge notice and positions may not shift, all of the news waits for a later call.
pub fn Selection.catch_up(edit self, state: State, may_shift: Bool) -> List<Notice> {
  // The client's picture and the session's stay the same.
  claim notices.picture_after(old @picture, result, @picture) is some(picture)
    and picture == @picture

  // **Positions.** No purge is announced while the client relies on them.
  claim may_shift or every notice in result { notice is not :purged(_, _) }
  claim may_shift or notices.keeps_positions(old @picture, @picture)

  // Otherwise the picture ends up as the server's list, with any news that was held back.
  claim if may_shift and state.follows(old @read_from) { state.has_list(@folder, @picture) }

  // `state` is always a later version, so each call meets that condition in its turn.
  claim identical(@read_from, state) or identical(@read_from, old @read_from)

  // The client is never told that a message has gone while it's still in the folder.
  claim if (old @read_from).is_valid() and state.follows(old @read_from) {
    every notice in result {
      if notice is :purged(_, uid) { state.message(@folder, uid) is none }
    }
  }

  if @revision == state.revision(@folder) or (@is_holding_purges and not may_shift) { return [] }
  current = state.list(@folder)
  news = notices.between(@picture, current)
  @is_holding_purges = not may_shift and news.any(notice => notice is :purged(_, _))
  if @is_holding_purges { return [] }

  @picture = current
  @read_from = proof_only(state)
  @revision = state.revision(@folder)
  news
}
