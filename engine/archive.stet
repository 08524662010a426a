// Files' histories, checked and packed once so that any number of policies can be replayed on them.
//
// Adding a file only checks its names and codes its events, in a draft. Once a few drafts are full,
// each is packed into a shelf on a core of its own.

import parallel
import ./draft { Draft }
import ./history { Event, Kind }
import ./links { Link, UnknownFile }
import ./machine
import ./model { File }
import ./rules { Rule }
import ./shelf { Shelf }
import ./vocabulary { UnknownName, Vocabulary }

// A shelf's files fill whole words of a mask, and their positions on it fit in a u16.
internal type ShelfBits = Int where 6 <= it <= 16

// Larger shelves fall out of a core's cache, and smaller ones leave more lanes empty.
const usual_shelf_bits = 15
const drafts_packed_together = 4

pub type Archive {
  internal readonly known: Vocabulary,
  // Every shelf has 2 to this power of files, and so does every draft but the last.
  internal readonly shelf_bits: ShelfBits,
  internal readonly shelves: List<Shelf> = [],
  drafts: List<Draft>,  // These have the files that come after the shelves'.
  count: Size = 0,
  internal readonly files: ProofOnly<List<File>> = proof_only([]),  // As they were given.
  internal readonly links: List<Link> = [],
}
  claim @count == @files.size and @drafts.size == drafts_packed_together
  claim @shelves.size <= @count >> @shelf_bits
    and @count <= (@shelves.size + @drafts.size) << @shelf_bits
  claim every number, shelf in @shelves {
    shelf.given == share(@files, @shelf_bits, number) and shelf.is_packed(@known)
  }
  claim every at, draft in @drafts {
    draft.given == share(@files, @shelf_bits, @shelves.size + at) and draft.is_coded_by(@known)
  }
  claim every link in @links { link.supporter < @count and link.supported < @count }
  claim every method { (old @files).is_prefix_of(@files) }

// The files that belong on a shelf.
internal spec fn share(files: [File], shelf_bits: ShelfBits, number: Int) -> List<File> {
  first = (number << shelf_bits).clamp(0, files.size)
  files[first..((number + 1) << shelf_bits).clamp(first, files.size)]
}

// Takes every class that a file or a rule may have, and every name that `:other` may have.
pub fn Archive.new(classes: [Text], other_events: [Text] = []) -> Archive {
  claim result.files.is_empty() and result.links.is_empty()
  claim every name: Text { result.has_class(name) == classes.has(name) }
  claim every name: Text { result.has_kind(:other(name)) == other_events.has(name) }

  Archive.with_shelves(Vocabulary.new(classes, other_events), usual_shelf_bits)
}

internal fn Archive.with_shelves(take known: Vocabulary, shelf_bits: ShelfBits) -> Archive {
  Archive { known, shelf_bits, drafts: List.filled(drafts_packed_together, Draft.new()) }
}

internal spec fn Archive.has_class(self, name: Text) -> Bool { @known.has_class(name) }

internal spec fn Archive.has_kind(self, kind: Kind) -> Bool { @known.has_kind(kind) }

// Whether each rule is well formed, and has only names that were declared.
internal spec fn Archive.accepts(self, policy: [Rule]) -> Bool {
  policy.all(rule => machine.is_usable(rule, @known))
}

pub fn Archive.size(self) -> Size {
  claim result == @files.size

  @count
}

// A file's shelf, and its position there.
internal inline fn Archive.locate(self, file: Size) -> (Size, Size) {
  claim (result.0 << @shelf_bits) + result.1 == file and result.1 < 1 << @shelf_bits

  (file >> @shelf_bits, file & ((1 << @shelf_bits) - 1))
}

// Adds a file with its whole history, and returns its number. Files are numbered from 0.
//
// The events may be in any order, but those of one day are taken to have happened as they're
// listed. A repeat is no contradiction, as README.md says. A file that's refused isn't added.
pub fn Archive.add(edit self, class: Str, events: [Event]) -> Size fails UnknownName {
  // A file is refused only for a name that wasn't declared, and earlier files stay as they were.
  claim succeeds == (@has_class(class) and events.all(event => @has_kind(event.kind)))
  claim if fails unknown {
    @known.lacks(unknown, [class], events.map(event => event.kind))
  }

  claim if succeeds {
    result == old @files.size and @files == old @files + [File { class, events }]
  } else {
    @files == old @files
  }

  claim identical(@known, old @known) and @links == old @links

  proof one_more_file(@files, File { class, events }, @shelf_bits)
  @drafts[(@count >> @shelf_bits) - @shelves.size].add(@known, class, events)
  @files = proof_only(@files + [File { class, events }])
  @count += 1
  if (@count >> @shelf_bits) - @shelves.size == @drafts.size { @pack_drafts() }
  @count - 1
}

// Records that one file supports another, so that it's kept for as long as that one is. Both have
// to have been added. A link that's refused, repeated or from a file to itself changes no answer.
pub fn Archive.link(edit self, supporter: Int, supported: Int) fails UnknownFile {
  claim succeeds == (0 <= supporter < @files.size and 0 <= supported < @files.size)
  claim if fails unknown {
    unknown.file == if 0 <= supporter < @files.size { supported } else { supporter }
  }

  claim if succeeds and supporter != supported {
    @links == old @links + [Link { supporter, supported }]
  } else {
    @links == old @links
  }

  claim @files == old @files and identical(@known, old @known)

  if not 0 <= supporter < @count { fail UnknownFile { file: supporter } }
  if not 0 <= supported < @count { fail UnknownFile { file: supported } }
  if supporter != supported { @links.push(Link { supporter, supported }) }
}

proof fn one_more_file(files: [File], file: File, bits: ShelfBits) {
  claim every number: Size {
    share(files + [file], bits, number)
      == if number == files.size >> bits {
        share(files, bits, number) + [file]
      } else {
        share(files, bits, number)
      }
  }
}

fn Archive.pack_drafts(edit self) {
  proved require @count >> @shelf_bits == @shelves.size + @drafts.size
  claim @files == old @files and identical(@known, old @known) and @links == old @links

  @shelves.append(pack_each(edit @drafts, @known))
}

fn pack_each(edit drafts: [Draft], known: Vocabulary) -> List<Shelf> {
  proved require drafts.all(each => each.is_coded_by(known))
  claim result.size == drafts.size and drafts.all(each => each.is_empty())
  claim every at, packed in result {
    packed.given == (old drafts)[at].given and packed.is_packed(known)
  }

  one_each = List.filled_by(drafts.size + 1, bound => bound)
  parallel.map_parts(edit drafts, one_each, (number, edit part) => {
    invariant every at in 0..number { drafts[at].is_empty() }
    invariant every at in number..drafts.size { identical(drafts[at], (old drafts)[at]) }

    Shelf.pack(edit part[0], known)
  })
}

// The shelves that come after `shelves`, for the files that are still in drafts.
internal fn Archive.last_shelves(self) -> List<Shelf> {
  claim @count <= (@shelves.size + result.size) << @shelf_bits
  claim every at, packed in result {
    packed.given == share(@files, @shelf_bits, @shelves.size + at) and packed.is_packed(@known)
  }

  used = @drafts.count(each => not each.files.is_empty())
  parallel.map(@drafts[..used], each => packed_copy(each, @known))
}

fn packed_copy(files: Draft, known: Vocabulary) -> Shelf {
  proved require files.is_coded_by(known)
  claim result.given == files.given and result.is_packed(known)

  var spare = copy files
  Shelf.pack(edit spare, known)
}
