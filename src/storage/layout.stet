// Where a store keeps things in its folder.
//
//     catalog.0, catalog.1, catalog.end    the write-ahead log, with an entry for each revision
//     revisions/000001.samples             one revision's samples, which are never changed
import io

internal const log_name = "catalog"

// The log is in one of these two files, and moves to the other when it recovers from a crash.
internal fn log_files(folder: Path) -> List<Path> {
  ["{folder}/{log_name}.0", "{folder}/{log_name}.1"]
}

internal fn has_log(folder: Path) -> Bool { log_files(folder).any(file => io.exists(file)) }

internal fn samples_folder(folder: Path) -> Path { "{folder}/revisions" }

// The log is made before any samples are saved, so samples without a log mean that it was lost.
internal fn has_samples(folder: Path) -> Bool { io.exists(samples_folder(folder)) }

internal fn samples_path(folder: Path, file: Int) -> Path {
  "{samples_folder(folder)}/{file.zero_pad(6)}.samples"
}
