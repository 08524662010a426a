// The classes of file and the kinds of event that an archive knows, each with a small number.
//
// They're declared ahead of time so that a misspelling is refused. Otherwise a rule that restarts
// on "repayed" would never restart, and its files would go early.

import ./history { Kind }
import ./names { Names }

pub type UnknownName = class(Text) | event(Text)

UnknownName is Shown {
  fn text(self) -> Text {
    match self {
      :class(name) => "the archive has no class \"{name}\""
      :event(name) => "the archive has no event \"{name}\""
    }
  }
}

// A kind's code is its position in `kinds`. Holds have none, since no state machine reads them.
internal type Vocabulary { classes: Names, others: Names, internal readonly kinds: List<Kind> }

internal spec fn Vocabulary.is_consistent(self) -> Bool {
  @classes.is_consistent()
    and @others.is_consistent()
    and @kinds.starts_with(built_in)
    and @kinds.size == built_in.size + @others.size()
}

internal const built_in: List<Kind> = [:opened, :closed, :reopened, :complaint]

internal fn Vocabulary.new(classes: [Text], other_events: [Text]) -> Vocabulary {
  kinds = built_in + Set.of(other_events).map(name => Kind.other(name))
  Vocabulary { classes: Names.new(classes), others: Names.new(other_events), kinds }
}

internal fn Vocabulary.class_count(self) -> Size { @classes.size() }

internal inline fn Vocabulary.class_code(self, name: Str) -> Size fails UnknownName {
  @classes.number(name) else fail UnknownName.class(name)
}

internal inline fn Vocabulary.other_code(self, name: Str) -> Size fails UnknownName {
  built_in.size + (@others.number(name) else fail UnknownName.event(name))
}

// This is a sum, since a `match` would be a jump that's seldom predicted.
internal inline fn built_in_code(kind: Kind) -> Size {
  Int(kind is :closed) + 2 * Int(kind is :reopened) + 3 * Int(kind is :complaint)
}

// Returns none for the placing or the release of a hold.
internal fn Vocabulary.kind_code(self, kind: Kind) -> u32? fails UnknownName {
  match kind {
    :opened | :closed | :reopened | :complaint => u32(built_in_code(kind))
    :other(name) => u32(@other_code(name))
    :hold_placed(_) | :hold_released(_) => none
  }
}
