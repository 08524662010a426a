// The classes of file and the kinds of event that an archive knows, each with a small number.
//
// They're declared ahead of time so that a misspelling is refused. Otherwise a rule that restarts
// on "repayed" would never restart, and its files would go early.

import ./history { Kind }

pub type UnknownName = class(Text) | event(Text)

UnknownName is Shown {
  fn text(self) -> Text {
    match self {
      :class(name) => "the archive has no class \"{name}\""
      :event(name) => "the archive has no event \"{name}\""
    }
  }
}

// A kind's code is its position in `kinds`. Holds have none, since no state machine reads them.
internal type Vocabulary {
  classes: Map<Text, Size> = Map(),
  others: Map<Text, u32> = Map(),
  internal readonly kinds: List<Kind> = [:opened, :closed, :reopened, :complaint],
}

internal fn Vocabulary.new(classes: [Text], other_events: [Text]) -> Vocabulary {
  var known = Vocabulary {}
  for name in classes {
    if not known.classes.has(name) { known.classes[name] = known.classes.size }
  }

  for name in other_events {
    if known.others.has(name) { continue }
    known.others[name] = u32(known.kinds.size)
    known.kinds.push(:other(name))
  }

  known
}

internal fn Vocabulary.class_count(self) -> Size { @classes.size }

internal fn Vocabulary.class_code(self, name: Str) -> Size fails UnknownName {
  @classes.get(name) else fail UnknownName.class(name)
}

// Returns none for the placing or the release of a hold.
internal fn Vocabulary.kind_code(self, kind: Kind) -> u32? fails UnknownName {
  match kind {
    :opened => 0
    :closed => 1
    :reopened => 2
    :complaint => 3
    :other(name) => @others.get(name) else fail UnknownName.event(name)
    :hold_placed(_) | :hold_released(_) => none
  }
}
