// The classes of file and the kinds of event that an archive knows, each with a small number.
//
// They're declared ahead of time so that a misspelling is refused. Otherwise a rule that restarts
// on "repayed" would never restart, and its files would go early.
//
// No other module knows which number a kind has. To build in another kind, give it a case in
// history.stet, and add it here wherever `:complaint` is.

import ./history { Kind }
import ./names { Names }
import ./quoting { quoted }

pub type UnknownName = class(Text) | event(Text)

UnknownName is Shown {
  fn text(self) -> Text {
    match self {
      :class(name) => "the archive has no class {quoted(name)}"
      :event(name) => "the archive has no event {quoted(name)}"
    }
  }
}

// These have the first codes, and the caller's own kinds follow.
internal const built_in: List<Kind> = [:opened, :closed, :reopened, :complaint]

// This is a sum, since a `match` would be a jump that's seldom predicted.
internal inline fn built_in_code(kind: Kind) -> Size {
  Int(kind is :closed) + 2 * Int(kind is :reopened) + 3 * Int(kind is :complaint)
}

internal const opening_code = built_in_code(:opened)

// For code that treats all of the caller's own kinds alike. The last of these stands for them.
internal const broad_kinds: List<Kind> = built_in + [Kind.other("")]

// A kind's position in `broad_kinds`.
internal inline fn broad_code(code: Size) -> Size { min(code, built_in.size) }

// A vector lane has a lane code for each event, which leaves this free for when there's none.
internal const no_event: u32 = 0

internal inline fn to_lane_code(code: Size) -> Int { code + 1 }

internal inline fn from_lane_code(lane_code: u32) -> u32 { lane_code - 1 }

// The same two for claims, which mustn't rely on the code that they check.
internal spec fn lane_code_of(code: Int) -> Int { code + 1 }

internal spec fn code_of(lane_code: Int) -> Int { lane_code - 1 }

// A kind's code is its position in `kinds`. Holds have none, since no state machine reads them.
internal type Vocabulary { classes: Names, others: Names, internal readonly kinds: List<Kind> }
  claim @kinds.size == built_in.size + @others.listed.size
  claim every j in 0..@kinds.size {
    every i in 0..j { @kinds[i] != @kinds[j] }
  }
  claim @kinds[0] is :opened
    and @kinds[1] is :closed
    and @kinds[2] is :reopened
    and @kinds[3] is :complaint
  claim every code in built_in.size..@kinds.size {
    @kinds[code] is :other(name) and name == @others.listed[code - built_in.size]
  }

internal spec fn Vocabulary.is_class(self, code: Int, name: [u8]) -> Bool {
  0 <= code < @classes.listed.size and @classes.listed[code] == name
}

internal spec fn Vocabulary.is_kind(self, code: Int, kind: Kind) -> Bool {
  0 <= code < @kinds.size and @kinds[code] == kind
}

internal spec fn Vocabulary.has_class(self, name: Text) -> Bool { @classes.listed.has(name) }

// Whether a file may have this kind of event.
internal spec fn Vocabulary.has_kind(self, kind: Kind) -> Bool {
  if kind is :other(name) { @others.listed.has(name) } else { true }
}

// Whether it's among these classes or kinds, and wasn't declared.
internal spec fn Vocabulary.lacks(
  self,
  unknown: UnknownName,
  classes: [Text],
  kinds: [Kind],
) -> Bool {
  match unknown {
    :class(name) => classes.has(name) and not @has_class(name)
    :event(name) => kinds.has(:other(name)) and not @has_kind(:other(name))
  }
}

internal fn Vocabulary.new(classes: [Text], other_events: [Text]) -> Vocabulary {
  claim every name: Text { result.has_class(name) == classes.has(name) }
  claim every name: Text { result.has_kind(:other(name)) == other_events.has(name) }

  others = Names.new(other_events)
  kinds = built_in + others.listed.map(name => Kind.other(name))
  Vocabulary { classes: Names.new(classes), others, kinds }
}

internal fn Vocabulary.class_count(self) -> Size {
  claim result == @classes.listed.size

  @classes.size()
}

// This includes `no_event`.
internal inline fn Vocabulary.lane_code_count(self) -> Int { to_lane_code(@kinds.size) }

internal inline fn Vocabulary.class_code(self, name: Str) -> Size fails UnknownName {
  claim succeeds == @has_class(name)
  claim if fails unknown { unknown == :class(name) }
  claim if succeeds {
    @is_class(result, name) and every code: Int { @is_class(code, name) == (code == result) }
  }

  @classes.number(name) else fail UnknownName.class(name)
}

internal inline fn Vocabulary.other_code(self, name: Str) -> Size fails UnknownName {
  claim succeeds == @has_kind(:other(name))
  claim if fails unknown { unknown == :event(name) }
  claim if succeeds { @is_kind(result, :other(name)) }

  built_in.size + (@others.number(name) else fail UnknownName.event(name))
}

// Returns none for the placing or the release of a hold.
internal fn Vocabulary.kind_code(self, kind: Kind) -> u32? fails UnknownName {
  claim if succeeds {
    (result is none) == (kind is :hold_placed(_) | :hold_released(_))
  }

  claim if succeeds and result is some(code) { @is_kind(code, kind) }

  match kind {
    :opened | :closed | :reopened | :complaint => u32(built_in_code(kind))
    :other(name) => u32(@other_code(name))
    :hold_placed(_) | :hold_released(_) => none
  }
}
