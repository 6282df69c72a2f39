// Keeps revisions in a folder. A revision's samples are saved first, and it exists from the moment
// that the catalog's log has its entry.
pub module

import error
import geometry { Profile }
import io
import system
import tasks
import formats/catalog { Catalog, Entry, PathName }
import formats/sample_file
import server/wal
import ./draft
import ./folder_state { require_no_lost_entries }
import ./layout

pub type StoreError =
  | no_store
  | damaged_catalog(error.Error)
  | no_catalog
  | lost_entries
  | missing_samples(Entry)
  | damaged_samples(Entry, sample_file.Damage)
  | bad_copy
  | catalog_unavailable(error.Error)
  | catalog_unwritten(system.FsError)
  | catalog_unfinished
  | catalog_unsynced
  | unconfirmed
  | no_receipt(Entry, io.Error)

pub StoreError is Shown {
  fn text(self) -> LogLine {
    match self {
      :no_store => "there's no store in that folder"
      :damaged_catalog(e) => "the catalog is damaged, or isn't a catalog ({e}), so {store_or_not()}"
      :no_catalog => "there's no complete catalog, so {store_or_not()}"
      :lost_entries => "the catalog is damaged: there are saved revisions that it doesn't list"
      :missing_samples(entry) => "{describe(entry)} is damaged: its file of samples is missing"
      :damaged_samples(entry, damage) => "{describe(entry)} is damaged: {damage.message}"
      :bad_copy => "the samples didn't read back as they were written, so nothing was stored"
      :catalog_unavailable(e) => "couldn't open the catalog: {e}"
      :catalog_unwritten(reason) => "couldn't write the catalog, so nothing was stored: {reason}"
      :catalog_unfinished => "couldn't finish creating the catalog, so nothing was stored"
      :catalog_unsynced => "couldn't sync the catalog, so nothing was stored"
      :unconfirmed => "couldn't sync the catalog, so the revision may or may not have been stored"
      :no_receipt(entry, e) => "{describe(entry)} was stored, but its receipt wasn't: {e}"
    }
  }
}

// Someone's own files can't be told from the remains of a store.
fn store_or_not() -> LogLine {
  "this is either a damaged store or no store, and a new store needs a new or empty folder"
}

fn describe(entry: Entry) -> LogLine { "revision {entry.revision} of {entry.path}" }

// A store as it was when it was opened. Its revisions never change, so it needs no lock.
pub type Store { folder: Path, pub readonly catalog: Catalog }

// Whether the catalog has each entry that was replayed from the log.
spec fn has_whole_log(catalog: Catalog) -> Bool {
  every replay(_, record) returned accepted {
    if accepted {
      Entry.decode(record) is some(entry) and catalog.find(entry.path, entry.revision) == entry
    }
  }
}

// Whether the catalog has the whole log, and the folder was found to have no revisions beyond it.
spec fn is_current(catalog: Catalog, folder: Path) -> Bool {
  has_whole_log(catalog) and any require_no_lost_entries(listed, checked) returned _ {
    listed == folder and identical(checked, catalog)
  }
}

pub fn open(folder: Path) -> Store fails StoreError | io.Error {
  claim if succeeds { result.folder == folder and wal.read(folder) returned _ }
  claim if succeeds { is_current(result.catalog, folder) }

  _lock = io.lock("{folder}/", shared: true) catch io.Error { reason: :missing, .. } {
    fail StoreError.no_store
  }

  // An import that was killed may have left an entry that isn't durable yet. If it were shown and
  // then lost in a power cut, its number would be given to other samples.
  for file in layout.catalog_files(folder) {
    io.sync(file) catch io.Error { reason: :read_only | :unsupported, .. } {}
  }

  Store { folder, catalog: read_catalog(folder) }
}

// Reads and checks the catalog, and changes nothing. The caller holds the folder's lock.
fn read_catalog(folder: Path) -> Catalog fails StoreError | io.Error {
  claim if succeeds { wal.read(folder) returned _ }
  claim if succeeds { is_current(result, folder) }

  if folder_state.of(folder) is :refused { fail StoreError.no_catalog }

  var catalog = Catalog.new()
  wal.read(folder, layout.catalog_name, record => replay(edit catalog, record)) catch e {
    fail if e.cause is :missing { StoreError.no_store } else { catalog_error(e) }
  }

  require_no_lost_entries(folder, catalog)
  catalog
}

pub fn Store.load(self, entry: Entry) -> Profile fails StoreError | io.Error {
  claim if succeeds { was_read(result, @folder, entry) }

  load(@folder, entry)
}

// Stores a survey as the path's next revision, and creates the store if there's none.
pub fn add_revision(folder: Path, path: PathName, survey: Profile) -> Entry
    fails StoreError | io.Error {
  // A revision is only reported as stored once the log has confirmed its entry, and it has a
  // durable receipt. One that the log might still lose never gets a receipt.
  claim if succeeds { is_confirmed(result) }
  claim if succeeds {
    io.open_to_write(layout.receipt_path(folder, result.file), true, true) returned _
  }

  claim before io.open_to_write(file, _, _) {
    any append_revision returned entry { file == layout.receipt_path(folder, entry.file) }
  }

  // Every other change to a file is left to one call of `append_revision`.
  claim append_revision.calls.size <= 1
  claim never uses files except [
    files.read,
    io.make_folders,
    io.lock,
    io.open_to_write,
    append_revision,
  ]
  claim before append_revision(into, name, samples) {
    into == folder and name == path and samples.points == survey.points
  }

  io.make_folders(folder)
  _lock = io.lock("{folder}/")

  // Opening the log to write creates and repairs its files, so damage has to be found before that.
  _ = read_catalog(folder) catch StoreError.no_store {}

  entry = append_revision(folder, path, survey)

  // Without a receipt, a catalog that lost its last entry would look like an interrupted import.
  _ = io.open_to_write(layout.receipt_path(folder, entry.file)) catch e {
    fail StoreError.no_receipt(entry, e)
  }

  entry
}

// Whether this entry was written to the log, and the log said that it was durable.
spec fn is_confirmed(entry: Entry) -> Bool {
  any wal.write(record) returned position {
    Entry.decode(record) == entry and wal.wait_synced(position) returned true
  }
}

// Opens or creates the log, adds a revision, and closes it. The caller holds the folder's lock.
fn append_revision(folder: Path, path: PathName, survey: Profile) -> Entry {
  claim if succeeds { is_confirmed(result) }

  // All that it changes, apart from the log, is left to one call of `write_revision`.
  claim write_revision.calls.size <= 1
  claim never uses wal.write except [write_revision]
  claim before write_revision(into, catalog, name, samples) {
    into == folder
      and name == path
      and samples.points == survey.points
      and wal.open_existing(folder) returned _
      and is_current(catalog, folder)
  }

  claim never uses files except [files.read, wal.open_existing, wal.run_writer, write_revision]

  var catalog = Catalog.new()
  var log = wal.open_existing(
    folder,
    layout.catalog_name,
    record => replay(edit catalog, record),
  ) catch e {
    fail catalog_error(e)
  }

  prove has_whole_log(catalog)
  require_no_lost_entries(folder, catalog)

  // `wal.open_existing` succeeds even if the disk refuses its spare file. The next import would
  // empty such a catalog to start it again. If that one was interrupted too, whatever this one had
  // saved would be in a folder with no catalog, and be refused.
  if catalog.file_count == 0 and folder_state.of(folder) is not :store {
    fail StoreError.catalog_unfinished
  }

  // This isn't a `BlockingLog`, which never notes its length, and so can't tell if it loses its
  // end.
  log.disable_checkpoints()
  with wal.Wal = edit log {
    tasks.cancel_when(
      () => write_revision(folder, catalog, path, survey),
      () => wal.run_writer(_ => false, _ => true),
    )
  }
}

fn write_revision(folder: Path, catalog: Catalog, path: PathName, survey: Profile) -> Entry {
  // An entry is only logged once its own file is durable, and has read back as the survey.
  claim before wal.write(record) {
    Entry.decode(record) is some(entry)
      and entry.path == path
      and catalog.is_next(entry)
      and io.save(layout.samples_path(folder, entry.file), _, true) returned _
      and any load(source, loaded) returned copied {
        source == folder and loaded == entry and copied.points == survey.points
      }
  }

  claim wal.write.calls.size <= 1

  // It only saves or removes the next file of samples, which none of the catalog's entries has.
  claim never uses files except [
    files.read,
    io.make_folders,
    io.save,
    io.remove,
    wal.write,
    wal.wait_synced,
  ]
  claim before io.save(file, _, _) { file == layout.samples_path(folder, catalog.file_count + 1) }
  claim before io.remove(file, _) { file == layout.samples_path(folder, catalog.file_count + 1) }

  // Once the log has taken the entry it may survive, so its file is left alone.
  claim before io.save(_, _, _) { wal.write never called }
  claim before io.remove(_, _) { not wal.write returned _ }

  // The next file is only known to be free once the log's recovery from any crash is durable.
  if not wal.wait_synced(wal.last_seq()) { fail StoreError.catalog_unsynced }

  pending = draft.begin(folder, catalog, path, survey)
  read_back(folder, pending.entry(), survey) catch e {
    pending.abandon()
    fail e
  }

  pending.commit()
}

fn read_back(folder: Path, entry: Entry, survey: Profile) {
  copied = load(folder, entry) catch StoreError(_) { fail StoreError.bad_copy }
  if copied.points != survey.points { fail StoreError.bad_copy }
}

// Whether these samples came from the entry's own file, and were verified against the entry.
spec fn was_read(survey: Profile, folder: Path, entry: Entry) -> Bool {
  any io.read(file, _) returned saved {
    file == layout.samples_path(folder, entry.file)
      and any sample_file.verify(given, checked) returned profile {
        given == saved and checked == entry and profile.points == survey.points
      }
  }
}

fn load(folder: Path, entry: Entry) -> Profile {
  claim if succeeds { was_read(result, folder, entry) }

  saved = io.read(layout.samples_path(folder, entry.file)) catch io.Error { reason: :missing, .. } {
    fail StoreError.missing_samples(entry)
  }

  sample_file.verify(saved, entry) catch damage { fail StoreError.damaged_samples(entry, damage) }
}

fn replay(edit catalog: Catalog, record: [u8]) -> Bool {
  claim result == (Entry.decode(record) is some(entry) and (old catalog).is_next(entry))
  claim if result {
    Entry.decode(record) is some(entry) and catalog.find(entry.path, entry.revision) == entry
  }

  claim every path: Text {
    every revision: Int {
      if (old catalog).find(path, revision) is some(entry) { catalog.find(path, revision) == entry }
    }
  }

  Entry.decode(record) is some(entry) and catalog.add(entry)
}

fn catalog_error(e: error.Error) -> StoreError {
  if e.cause is :damaged { :damaged_catalog(e) } else { :catalog_unavailable(e) }
}
