// Files whose names have been checked and whose events have been coded, and nothing more.

import ./calendar
import ./entry { Entry }
import ./history { Event }
import ./texts { Texts }
import ./vocabulary { UnknownName, Vocabulary }

internal data DraftFile { class: Size, start: Size, size: Size }

internal type Draft {
  internal readonly files: List<DraftFile> = [],
  internal entries: List<Entry> = [],  // Those from `used` on are spare.
  used: Size = 0,
  internal readonly hold_names: Texts = Texts.new(),
}

internal fn Draft.new() -> Draft { Draft {} }

internal spec fn Draft.is_coded_by(self, known: Vocabulary) -> Bool {
  @used <= @entries.size
    and @used == @files.sum(file => file.size)
    and @files.all(file => file.class < known.class_count() and file.start + file.size <= @used)
    and @entries[..@used].all(entry => {
      entry.code() < if entry.is_hold() { @hold_names.size() } else { known.kinds.size }
    })
}

// A file that's refused isn't added.
internal inline fn Draft.add(edit self, known: Vocabulary, class_name: Str, events: [Event])
    fails UnknownName {
  class = known.class_code(class_name)
  end = @used + events.size
  if end > @entries.size { @entries.grow_to(end + min(end, 4096), Entry { bits: 0 }) }
  names_before = @hold_names.size()
  code_events(events, known, edit @entries[@used..end], edit @hold_names) catch e {
    @hold_names.truncate(names_before)
    fail e
  }

  @files.push(DraftFile { class, start: @used, size: events.size })
  @used = end
}

inline fn code_events(events: [Event], known: Vocabulary, edit out: [Entry], edit hold_names: Texts)
    fails UnknownName {
  require out.size == events.size

  for at, event in events {
    stamp = calendar.stamp_of(event.on)
    out[at] = if event.kind is :other(name) {
      Entry.of(stamp, known.other_code(name))
    } else if event.kind is :hold_placed(_) | :hold_released(_) {
      code_hold(event, edit hold_names)
    } else {
      Entry.of(stamp, vocabulary.built_in_code(event.kind))
    }
  }
}

fn code_hold(event: Event, edit hold_names: Texts) -> Entry {
  (:hold_placed(name) | :hold_released(name)) = event.kind else panic("only holds have no code")
  Entry.of_hold(calendar.stamp_of(event.on), hold_names.push(name), event.kind is :hold_placed(_))
}

// Keeps the memory, for the next files.
internal fn Draft.clear(edit self) {
  @files.clear()
  @hold_names.truncate(0)
  @used = 0
}
