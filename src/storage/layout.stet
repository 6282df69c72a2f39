// Where a store keeps things in its folder.
//
//     catalog.0, catalog.1, catalog.end    the write-ahead log, with an entry for each revision
//     revisions/000001.samples             one revision's samples, which are never changed
import io

internal const log_name = "catalog"

// The log is in one of these two files, and moves to the other when it recovers from a crash.
internal fn log_files(folder: Path) -> List<Path> {
  ["{folder}/{log_name}.0", "{folder}/{log_name}.1"]
}

internal fn samples_folder(folder: Path) -> Path { "{folder}/revisions" }

// Both files of the log are made before anything is written to either, or any samples are saved. So
// if this is true and one of them is missing, it was lost.
internal fn has_contents(folder: Path) -> Bool {
  io.exists(samples_folder(folder))
    or log_files(folder).any(file => io.stat(file) is some(stat) and stat.size > 0)
}

internal fn samples_path(folder: Path, file: Size) -> Path {
  "{samples_folder(folder)}/{samples_name(file)}"
}

internal fn samples_name(file: Size) -> Text { "{file.zero_pad(6)}.samples" }

// Returns none if the store gives no file this name.
fn file_named(name: Str) -> Size? {
  claim every file: Size { (result == file) == (name == samples_name(file)) }

  digits = try name.strip_suffix(".samples")
  file = try Size.of(try digits.parse_digits(10))
  if name == samples_name(file) { file } else { none }
}

// The numbers of the files of samples that are on disk, whether or not the catalog lists them.
internal fn saved_files(folder: Path) -> List<Size> {
  names = io.list_names(samples_folder(folder)) catch io.Error {
    reason: :missing | :not_folder,
    ..,
  } {
    return []
  }

  names.filter_map(name => file_named(name))
}
