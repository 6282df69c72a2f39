import geometry { Centimetres, Point }
import system { FakeDisk }

with Fs, Disk, FileInfo, FileControl = FakeDisk.new()

fn flat(elevation: Centimetres) -> Profile {
  var profile = Profile.starting_at(Point { distance: 0, elevation })
  expect profile.extend_to(Point { distance: 100, elevation })
  profile
}

fn stored(path: Str, revision: Int) -> List<Point>? {
  store = open("db")
  store.load(try store.catalog.find(path, revision)).points
}

test "each revision reads back, whatever is added later" {
  expect add_revision("db", "ridge", flat(1)).revision == 1
  expect add_revision("db", "valley", flat(2)).revision == 1
  expect add_revision("db", "ridge", flat(3)).revision == 2
  expect stored("ridge", 1) == flat(1).points
  expect stored("valley", 1) == flat(2).points
  expect stored("ridge", 2) == flat(3).points
  expect stored("valley", 2) is none
}

test "reading doesn't create a store" {
  expect open("db") fails StoreError.no_store
  expect not io.exists("db")
  io.make_folders("db")
  expect open("db") fails StoreError.no_store
  expect io.list_names("db").is_empty()
}

test "a draft that's abandoned leaves nothing" {
  pending = draft.begin("db", Catalog.new(), "ridge", flat(1))
  pending.abandon()
  expect io.list_names("db/revisions").is_empty()
}

test "the file of an interrupted import is ignored, and then replaced" {
  _ = add_revision("db", "ridge", flat(1))
  io.save("db/revisions/000002.samples", sample_file.encode(flat(9)))
  expect stored("ridge", 2) is none
  _ = add_revision("db", "ridge", flat(2))
  expect stored("ridge", 2) == flat(2).points
}

test "a draft that doesn't read back isn't mistaken for a damaged revision" {
  pending = draft.begin("db", Catalog.new(), "ridge", flat(1))
  entry = pending.entry()
  pending.abandon()
  io.save("db/revisions/000001.samples", sample_file.encode(flat(each(1, 2))))
  expect read_back("db", entry, flat(2)) fails StoreError.bad_copy
}
