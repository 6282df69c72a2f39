// A revision that's being written.
import geometry { Profile }
import io
import formats/catalog { Catalog, Entry, PathName }
import formats/sample_file
import server/wal
import ./layout
import ./storage { StoreError }

// Its samples are on disk, but no reader can find them until its entry is in the log.
internal unique type Draft { entry: Entry, file: Path } must finish

internal fn begin(folder: Path, catalog: Catalog, path: PathName, survey: Profile) -> Draft {
  saved = sample_file.encode(survey)
  entry = catalog.next_entry(path, survey.points.size, sample_file.checksum(saved))
  file = layout.samples_path(folder, entry.file)
  io.make_folders(layout.samples_folder(folder))

  // If a file is there, it's from an import that was interrupted, and no entry names it.
  io.save(file, saved)
  Draft { entry, file }
}

internal fn Draft.entry(self) -> Entry { @entry }

// Makes the revision visible. If the log refuses its entry, this abandons it.
internal fn Draft.commit(take self) -> Entry {
  claim if succeeds {
    any wal.write(_) returned position { wal.wait_synced(position) returned true }
  }

  position = wal.write(@entry.encode()) catch reason {
    @abandon()
    fail StoreError.catalog_unwritten(reason)
  }

  // From here on the entry may survive whatever happens, so its samples have to stay.
  Draft { entry, .. } = take self
  if not wal.wait_synced(position) { fail StoreError.unconfirmed }
  entry
}

internal fn Draft.abandon(take self) {
  Draft { file, .. } = take self

  // A file that's left does no harm, since the next import replaces it.
  io.remove(file) catch e { Log.line("couldn't remove an unfinished revision: {e}") }
}
