// Files whose names have been checked and whose events have been coded, and nothing more.

import ./calendar
import ./entry { Entry, stand_for }
import ./history { Event }
import ./model { File }
import ./texts { Texts }
import ./vocabulary { UnknownName, Vocabulary }

internal data DraftFile { class: Size, start: Size, size: Size }

internal type Draft {
  internal readonly files: List<DraftFile> = [],
  internal entries: List<Entry> = [],  // Those from `used` on are spare.
  used: Size = 0,
  internal readonly hold_names: Texts = Texts.new(),
  internal readonly given: ProofOnly<List<File>> = proof_only([]),  // For each of `files`.
}

internal fn Draft.new() -> Draft {
  claim result.is_empty()

  Draft {}
}

internal spec fn Draft.is_empty(self) -> Bool { @files.is_empty() and @given.is_empty() }

// Whether each file has its own part of `entries`, which stands for the events that it was given.
internal spec fn Draft.is_coded_by(self, known: Vocabulary) -> Bool {
  opaque

  claim if result { @files.size == @given.size }

  @files.size == @given.size
    and (every j in 0..@files.size {
      every i in 0..j { @files[i].start + @files[i].size <= @files[j].start }
    })
    and every at, file in @files {
      file.start + file.size <= min(@used, @entries.size)
        and known.is_class(file.class, @given[at].class)
        and stand_for(
          @entries[file.start..file.start + file.size],
          @given[at].events,
          known,
          @hold_names.items,
        )
    }
}

// Where the entries of the files before this one end.
internal spec fn Draft.end_before(self, position: Int) -> Int {
  if @files.get(position - 1) is some(last) { last.start + last.size } else { 0 }
}

// A file that's refused isn't added.
internal inline fn Draft.add(edit self, known: Vocabulary, class_name: Str, events: [Event])
    fails UnknownName {
  proved require @is_coded_by(known)
  claim @is_coded_by(known)
  claim succeeds
    == (known.has_class(class_name) and events.all(event => known.has_kind(event.kind)))
  claim if fails unknown {
    known.lacks(unknown, [class_name], events.map(event => event.kind))
  }

  claim @given
    == if succeeds { old @given + [File { class: class_name, events }] } else { old @given }

  class = known.class_code(class_name)
  end = @used + events.size
  if end > @entries.size { @entries.grow_to(end + min(end, 4096), Entry { bits: 0 }) }
  names_before = @hold_names.size()
  code_events(events, known, edit @entries[@used..end], edit @hold_names) catch e {
    @hold_names.truncate(names_before)
    fail e
  }

  @files.push(DraftFile { class, start: @used, size: events.size })
  @given = proof_only(@given + [File { class: class_name, events }])
  @used = end
}

inline fn code_events(events: [Event], known: Vocabulary, edit out: [Entry], edit hold_names: Texts)
    fails UnknownName {
  require out.size == events.size
  claim succeeds == events.all(event => known.has_kind(event.kind))
  claim if fails unknown { known.lacks(unknown, [], events.map(event => event.kind)) }
  claim if succeeds { stand_for(out, events, known, hold_names.items) }
  claim (old hold_names.items).is_prefix_of(hold_names.items)

  for at, event in events {
    stamp = calendar.stamp_of(event.on)
    out[at] = if event.kind is :other(name) {
      Entry.of(stamp, known.other_code(name))
    } else if event.kind is :hold_placed(_) | :hold_released(_) {
      code_hold(event, edit hold_names)
    } else {
      Entry.of(stamp, vocabulary.built_in_code(event.kind))
    }
  }
}

fn code_hold(event: Event, edit hold_names: Texts) -> Entry {
  (:hold_placed(name) | :hold_released(name)) = event.kind else panic("only holds have no code")
  Entry.of_hold(calendar.stamp_of(event.on), hold_names.push(name), event.kind is :hold_placed(_))
}

// Keeps the memory, for the next files.
internal fn Draft.clear(edit self) {
  claim @is_empty()

  @files.clear()
  @given = proof_only([])
  @hold_names.truncate(0)
  @used = 0
}
