// The list of stored revisions. It's kept as a log of entries, and only ever grows.
pub module

import bytes { Bytes }

// The name of a surveyed path.
pub type PathName = Text
  where not it.is_blank(), "can't be blank",
    not it.chars.any(char => char.is_unsafe_to_print()), "can't have control characters"

// One revision. Each path's revisions count from 1, and so do the sample files of the whole store.
pub data Entry { path: PathName, revision: Size, file: Size, sample_count: Size, checksum: u64 }

pub Entry is Bytes { is_saved = true }

pub fn Entry.encode(self) -> List<u8> { bytes.encode(self) }

pub fn Entry.decode(record: [u8]) -> Entry? { bytes.try_decode<Entry>(record) }

pub proof fn entry_reads_back(entry: Entry) { claim Entry.decode(entry.encode()) == entry }

pub type Catalog {
  pub readonly revisions: Map<Text, List<Entry>> = Map(),
  pub readonly file_count: Size = 0,
}
  claim every path, entries in @revisions {
    entries.size > 0 and every at, entry in entries {
      entry.path == path and entry.revision == at + 1 and 1 <= entry.file <= @file_count
    }
  }
  // Once a revision is listed, it stays as it is.
  claim every method {
    every path: Text {
      every revision: Int {
        if (old self).find(path, revision) is some(entry) { @find(path, revision) == entry }
      }
    }
  }

pub fn Catalog.new() -> Catalog { Catalog {} }

pub fn Catalog.revision_count(self, path: Str) -> Size { @revisions.get(path)?.size else 0 }

pub fn Catalog.find(self, path: Str, revision: Int) -> Entry? {
  claim (result is not none) == (1 <= revision <= @revision_count(path))
  claim if result is some(entry) { entry.path == path and entry.revision == revision }

  if revision < 1 { return none }
  (try @revisions.get(path)).get(revision - 1)
}

// Every revision, sorted by path and then by number.
pub fn Catalog.entries(self) -> List<Entry> {
  claim every path: Text {
    every revision: Int {
      if @find(path, revision) is some(entry) { result.has(entry) }
    }
  }

  claim every entry in result { @find(entry.path, entry.revision) == entry }

  @revisions.keys().sorted().flat_map(path => copy @revisions[path])
}

// The entry for the next revision of this path.
pub fn Catalog.next_entry(self, path: PathName, sample_count: Size, checksum: u64) -> Entry {
  claim @is_next(result)
  claim result.path == path and result.sample_count == sample_count and result.checksum == checksum

  // Saving its samples can't overwrite those of an earlier revision.
  claim every _, entries in @revisions {
    every entry in entries { entry.file != result.file }
  }

  file = Size.of(@file_count + 1) else panic("the entries that were counted fit in memory")
  Entry { path, revision: @revision_count(path) + 1, file, sample_count, checksum }
}

pub fn Catalog.is_next(self, entry: Entry) -> Bool {
  entry.file == @file_count + 1 and entry.revision == @revision_count(entry.path) + 1
}

// Returns false, and adds nothing, if the entry is out of sequence.
pub fn Catalog.add(edit self, entry: Entry) -> Bool {
  claim result == (old self).is_next(entry)
  claim if result { @find(entry.path, entry.revision) == entry } else { identical(self, old self) }

  if not @is_next(entry) { return false }
  @revisions.get_or_insert(entry.path, []).push(entry)
  @file_count = entry.file
  true
}
