type Name = ridge | valley | coast

test "revisions count by path, and files across the store" (imports: List<Name>) {
  var catalog = Catalog.new()
  for name in imports { expect catalog.add(catalog.next_entry(name.name, 1, 0)) }

  for at, name in imports {
    revision = imports[..=at].count(other => other == name)
    expect catalog.find(name.name, revision)?.file == at + 1
  }

  for name in Name.all {
    expect catalog.find(name.name, 0) is none
    expect catalog.find(name.name, imports.count(other => other == name) + 1) is none
  }
}

test "an entry that repeats or skips a number is refused" {
  var catalog = Catalog.new()
  first = catalog.next_entry("ridge", 1, 0)
  expect catalog.add(first)
  (revision, file) = each((1, 1), (1, 2), (2, 1), (3, 2), (2, 3))
  expect not catalog.add(Entry { ..first, revision, file })
}
