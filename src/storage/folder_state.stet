// Tells apart a new folder, an interrupted import, a store, and a folder that has to be refused.
//
// A first import takes these steps in order, so the folder shows how far it got:
//
//     1. It creates catalog.0 and catalog.1, both empty.           new
//     2. It writes the log's first line in one of them.            unfinished
//     3. It fills the other, which is the log's spare file.        store
//     4. It saves samples in revisions/, and writes catalog.end.   store
//
// `of` only goes by names and sizes. A folder that it doesn't refuse is still refused if the log
// can't read its catalog, or if `require_no_lost_entries` finds that the catalog is out of date.
import io
import formats/catalog { Catalog }
import ./layout
import ./storage { StoreError }

internal type State =
  // There's no catalog, and nothing that an import would write over.
  | new
  // The catalog was begun, and the next import starts it again. The user's own files can pass for
  // this, if they hold what a log begins with, such as a newline.
  | unfinished
  // The catalog was created in full, though it may have no entries yet.
  | store
  // There's no catalog, but a store's names are in use, by the user or by a damaged store.
  | refused

// The size of a new log's spare file. Stet doesn't document this, and it was only observed. If it
// changes, the test "a new log's spare file is the size that marks a finished catalog" fails.
const spare_file_bytes = 64

// The caller holds the folder's lock.
internal fn of(folder: Path) -> State {
  size = catalog_size(folder)
  if size >= spare_file_bytes { return :store }
  if size > 0 { return :unfinished }
  if uses_store_names(folder) { :refused } else { :new }
}

// The size of the larger of the catalog's two files, or 0 unless both are there.
fn catalog_size(folder: Path) -> Int {
  var size = 0
  for file in layout.catalog_files(folder) {
    stat = io.stat(file) else return 0
    if stat.kind != :file { return 0 }
    size = max(size, stat.size)
  }

  size
}

// An empty file doesn't count under the catalog's names, since writing over it loses nothing.
fn uses_store_names(folder: Path) -> Bool {
  io.exists(layout.samples_folder(folder))
    or (layout.catalog_files(folder) + [layout.catalog_end_file(folder)]).any(
      file => io.stat(file) is some(stat) and (stat.kind != :file or stat.size > 0)
    )
}

// Beside a catalog, an interrupted import leaves at most the next file of samples, with no receipt.
// If there's more, the catalog is out of date, as after a partial restore, and imports would
// overwrite revisions.
internal fn require_no_lost_entries(folder: Path, catalog: Catalog) {
  claim io.list_names(layout.samples_folder(folder)) called
  claim every io.list_names(_) returned names {
    succeeds == every file: Size {
      (if names.has(layout.name_of(:samples, file)) { file <= catalog.file_count + 1 })
        and (if names.has(layout.name_of(:receipt, file)) { file <= catalog.file_count })
    }
  }

  names = saved_names(folder)
  if has_later(names, :samples, catalog.file_count + 1)
      or has_later(names, :receipt, catalog.file_count) {
    fail StoreError.lost_entries
  }
}

// The names in the folder of samples, whether or not the catalog accounts for them.
fn saved_names(folder: Path) -> List<Text> {
  io.list_names(layout.samples_folder(folder)) catch io.Error {
    reason: :missing | :not_folder,
    ..,
  } {
    []
  }
}

// Whether any of these names is of that kind, and has a number greater than `last`.
fn has_later(names: [Text], kind: layout.Kind, last: Int) -> Bool {
  claim result == any file: Size { file > last and names.has(layout.name_of(kind, file)) }

  names.any(name => layout.file_named(kind, name) is some(file) and file > last)
}
