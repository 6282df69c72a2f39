// Where a store keeps things in its folder.
//
//     catalog.0, catalog.1, catalog.end    the catalog, which is a write-ahead log of revisions
//     revisions/000001.samples             one revision's samples, which are never changed
//     revisions/000001.stored              an empty receipt, made once the catalog has that revision
import io

internal const catalog_name = "catalog"

// The catalog is in one of these two files, and moves to the other when it recovers from a crash.
internal fn catalog_files(folder: Path) -> List<Path> {
  ["{folder}/{catalog_name}.0", "{folder}/{catalog_name}.1"]
}

// The log notes its length here.
internal fn catalog_end_file(folder: Path) -> Path { "{folder}/{catalog_name}.end" }

internal fn samples_folder(folder: Path) -> Path { "{folder}/revisions" }

// Whether the log has been started. A first import makes both of its files, and then writes to one,
// before it saves anything else.
internal fn has_log(folder: Path) -> Bool {
  catalog_files(folder).all(file => io.stat(file)?.kind == :file)
    and catalog_files(folder).any(is_in_use)
}

// The last step of creating a log is to put this much in its spare file. If the disk refuses that,
// `wal.open_existing` still succeeds.
const spare_log_bytes = 64

// Whether a log that has no entries was created in full.
internal fn has_finished_log(folder: Path) -> Bool {
  catalog_files(folder).any(file => io.stat(file) is some(stat) and stat.size >= spare_log_bytes)
}

// Whether there's anything under the names that a new store would write to.
internal fn has_contents(folder: Path) -> Bool {
  io.exists(samples_folder(folder))
    or catalog_files(folder).any(is_in_use)
    or is_in_use(catalog_end_file(folder))
}

fn is_in_use(file: Path) -> Bool {
  io.stat(file) is some(stat) and (stat.kind != :file or stat.size > 0)
}

internal table Kind | suffix: Str {
  samples           | ".samples"
  receipt           | ".stored"
}

internal fn samples_path(folder: Path, file: Size) -> Path {
  "{samples_folder(folder)}/{name_of(:samples, file)}"
}

internal fn receipt_path(folder: Path, file: Size) -> Path {
  "{samples_folder(folder)}/{name_of(:receipt, file)}"
}

internal fn name_of(kind: Kind, file: Size) -> Text { "{file.zero_pad(6)}{kind.suffix}" }

// Returns none if the store gives no file of that kind this name.
fn file_named(kind: Kind, name: Str) -> Size? {
  claim every file: Size { (result == file) == (name == name_of(kind, file)) }

  digits = try name.strip_suffix(kind.suffix)
  file = try Size.of(try digits.parse_digits(10))
  if name == name_of(kind, file) { file } else { none }
}

// The names in the folder of samples, whether or not the catalog accounts for them.
internal fn saved_names(folder: Path) -> List<Text> {
  io.list_names(samples_folder(folder)) catch io.Error { reason: :missing | :not_folder, .. } { [] }
}

// Whether any of these names is of that kind, and has a number greater than `last`.
internal fn has_later(names: [Text], kind: Kind, last: Int) -> Bool {
  claim result == any file: Size { file > last and names.has(name_of(kind, file)) }

  names.any(name => file_named(kind, name) is some(file) and file > last)
}
