import system { FakeDisk }
import server/wal

with Fs, Disk, FileInfo, FileControl = FakeDisk.new()

// The state of a new folder that has these files in it.
fn state_with(files: [(Str, Str)]) -> State {
  io.remove_tree("db")
  io.make_folders("db")
  for (name, contents) in files { io.save("db/{name}", contents) }
  of("db")
}

test "a folder is new if an import would write over nothing" {
  expect state_with([]) == :new
  expect state_with([("plan.txt", "Mine."), ("catalog", "Mine.")]) == :new
  expect state_with([("catalog.0", ""), ("catalog.1", ""), ("catalog.end", "")]) == :new
}

test "a folder with no catalog is refused if a store's name is in use" {
  expect state_with([(each("catalog.0", "catalog.1", "catalog.end"), "\n")]) == :refused
  expect state_with([("catalog.0", ""), ("catalog.1", ""), ("revisions", "")]) == :refused
}

test "a catalog is unfinished until either of its files is as large as a spare one" {
  (written, other) = each(("catalog.0", "catalog.1"), ("catalog.1", "catalog.0"))
  expect state_with([(written, "-".repeat(each(1, 63))), (other, "")]) == :unfinished
  expect state_with([(written, "-".repeat(64)), (other, "")]) == :store
}

test "a new log's spare file is the size that marks a finished catalog" {
  io.make_folders("db")
  _ = wal.open_existing("db", layout.catalog_name, _ => true)
  expect io.read("db/catalog.0").size < spare_file_bytes
  expect io.read("db/catalog.1").size == spare_file_bytes
  expect of("db") == :store
}
