// Files' histories, checked and packed once so that any number of policies can be replayed on them.
//
// Adding a file only checks its names and codes its events, in a draft. Once a few drafts are full,
// each is packed into a shelf on a core of its own.

import parallel
import ./draft { Draft }
import ./history { Event, Kind }
import ./shelf { Shelf }
import ./vocabulary { UnknownName, Vocabulary }

// A shelf's files fill whole words of a mask, and their positions on it fit in a u16.
internal type ShelfBits = Int where 6 <= it <= 16

// Larger shelves fall out of a core's cache, and smaller ones leave more lanes empty.
const usual_shelf_bits = 15
const drafts_packed_together = 4

pub type Archive {
  internal readonly known: Vocabulary,
  // Every shelf has 2 to this power of files, and so does every draft but the last.
  internal readonly shelf_bits: ShelfBits,
  internal readonly shelves: List<Shelf> = [],
  drafts: List<Draft>,  // These have the files that come after the shelves'.
  count: Size = 0,
}

// This is true of every archive that calls can make. It isn't a claim on the type, since until that
// was proved, no other claim about an archive could be.
spec fn Archive.is_consistent(self) -> Bool {
  every at in 0..@drafts.size {
    @drafts[at].files.size
        == (@count - ((@shelves.size + at) << @shelf_bits)).clamp(0, 1 << @shelf_bits)
      and @drafts[at].is_coded_by(@known)
  }
}

// Takes every class that a file or a rule may have, and every name that `:other` may have.
pub fn Archive.new(classes: [Text], other_events: [Text] = []) -> Archive {
  Archive.with_shelves(Vocabulary.new(classes, other_events), usual_shelf_bits)
}

internal fn Archive.with_shelves(take known: Vocabulary, shelf_bits: ShelfBits) -> Archive {
  Archive { known, shelf_bits, drafts: List.filled(drafts_packed_together, Draft.new()) }
}

pub fn Archive.size(self) -> Size { @count }

// A file's shelf, and its position there.
internal inline fn Archive.locate(self, file: Size) -> (Size, Size) {
  (file >> @shelf_bits, file & ((1 << @shelf_bits) - 1))
}

internal spec fn Archive.has_lane(self, file: Size) -> Bool {
  (number, position) = @locate(file)
  if number < @shelves.size { return @shelves[number].has_lane(position) }
  packed_copy(@drafts[number - @shelves.size], @known).has_lane(position)
}

// If this is the placing of a hold, how many more times that hold was placed than it was released.
// The order of the events plays no part.
spec fn unreleased(events: [Event], kind: Kind) -> Int {
  :hold_placed(name) = kind else return 0
  events.count(event => event.kind == kind)
    - events.count(event => event.kind == :hold_released(name))
}

// Adds a file with its whole history, and returns its number. Files are numbered from 0.
//
// The events may be in any order, but those of one day are taken to have happened as they're
// listed. A file that's refused isn't added.
pub fn Archive.add(edit self, class: Str, events: [Event]) -> Size fails UnknownName {
  // A file gets a lane only if each of its holds was released.
  tested claim if succeeds and @is_consistent() and @has_lane(result) {
    every event in events { unreleased(events, event.kind) == 0 }
  }

  claim if succeeds { result == old @count and @count == result + 1 } else { @count == old @count }

  @drafts[(@count >> @shelf_bits) - @shelves.size].add(@known, class, events)
  @count += 1
  if (@count >> @shelf_bits) - @shelves.size == @drafts.size { @pack_drafts() }
  @count - 1
}

fn Archive.pack_drafts(edit self) {
  claim @count == old @count

  one_each = List.filled_by(@drafts.size + 1, bound => bound)
  @shelves.append(parallel.map_parts(edit @drafts, one_each, (_, edit part) => {
    Shelf.pack(edit part[0], @known)
  }))
}

// The shelves that come after `shelves`, for the files that are still in drafts.
internal fn Archive.last_shelves(self) -> List<Shelf> {
  used = @drafts.count(each => not each.files.is_empty())
  parallel.map(@drafts[..used], each => packed_copy(each, @known))
}

fn packed_copy(files: Draft, known: Vocabulary) -> Shelf {
  var spare = copy files
  Shelf.pack(edit spare, known)
}
