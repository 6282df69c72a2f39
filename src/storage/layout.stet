// Where a store keeps things in its folder.
//
//     catalog.0, catalog.1, catalog.end    the catalog, which is a write-ahead log of revisions
//     revisions/000001.samples             one revision's samples, which are never changed
//     revisions/000001.stored              an empty receipt, made once the catalog has that revision

internal const catalog_name = "catalog"

// The catalog is in one of these two files, and moves to the other when it recovers from a crash.
internal fn catalog_files(folder: Path) -> List<Path> {
  ["{folder}/{catalog_name}.0", "{folder}/{catalog_name}.1"]
}

// The log notes its length here.
internal fn catalog_end_file(folder: Path) -> Path { "{folder}/{catalog_name}.end" }

internal fn samples_folder(folder: Path) -> Path { "{folder}/revisions" }

internal table Kind | suffix: Str {
  samples           | ".samples"
  receipt           | ".stored"
}

internal fn samples_path(folder: Path, file: Size) -> Path {
  "{samples_folder(folder)}/{name_of(:samples, file)}"
}

internal fn receipt_path(folder: Path, file: Size) -> Path {
  "{samples_folder(folder)}/{name_of(:receipt, file)}"
}

internal fn name_of(kind: Kind, file: Size) -> Text { "{file.zero_pad(6)}{kind.suffix}" }

// Returns none if the store gives no file of that kind this name.
internal fn file_named(kind: Kind, name: Str) -> Size? {
  claim every file: Size { (result == file) == (name == name_of(kind, file)) }

  digits = try name.strip_suffix(kind.suffix)
  file = try Size.of(try digits.parse_digits(10))
  if name == name_of(kind, file) { file } else { none }
}
