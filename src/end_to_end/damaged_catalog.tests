// A catalog that's damaged, missing or out of date.
import io
import server/scenarios { main_host, remove_file, run_command, write_file }
import ../main {
  contents_of, header, hill, no_catalog, printed, resurvey, snapshot, with_store, with_tool,
}
import ./old_stores { closed_store, interrupted_store, write_store }

// With a catalog that lacks a revision, an import would give its number to other samples.
fn expect_damaged_catalog(message: Str = "the catalog is damaged") {
  for command in ["db check", "db show hill", "db import hill hill.csv", "db check"] {
    outcome = run_command(command)
    expect outcome.exit_code == 3 and outcome.stderr.contains(message)
  }
}

test "damage to the log is reported, unless it's after the last entry and loses nothing"
    with scenarios {
  set_time_limit(120s)
  with_store(() => {
    log = contents_of("db/catalog.0")
    used = log.find_last_where(byte => byte != 0) else panic("the log has entries")

    // The last line only marks the log as closed.
    closing_line = log[..used].find_last('\n') else panic("the log has lines")
    for at in 0..=used {
      var flipped = copy log
      flipped[at] ^= 0x10
      for damaged in [flipped, copy log[..at]] {
        write_file("db/catalog.0", damaged)
        if at < closing_line {
          expect_damaged_catalog()
        } else {
          expect run_command("db check") == printed("ok: 2 revisions of 1 path\n")
        }
      }
    }

    write_file("db/catalog.0", log)
    expect run_command("db show hill") == printed("{header}{resurvey}")
  })
}

test "a catalog that's gone isn't started again" with scenarios {
  with_store(() => {
    for suffix in each("0", "0 1", "0 1 end").words() { remove_file("db/catalog.{suffix}") }
    expect_damaged_catalog(no_catalog)
  })
}

test "an import doesn't start a catalog again over a store's only revision" with scenarios {
  with_tool(() => {
    expect run_command("db import hill hill.csv").exit_code == 0
    write_file("db/catalog.0", "")
    remove_file("db/catalog.1")
    expect_damaged_catalog(no_catalog)
  })
}

test "half a catalog is a damaged store, even without the folder of samples" with scenarios {
  with_store(() => {
    main_host().run_function(() => io.remove_tree("db/revisions"))
    remove_file("db/catalog.{each(0, 1)}")
    before = snapshot()
    expect_damaged_catalog(no_catalog)
    expect snapshot() == before
  })
}

// Imports this many more revisions, and then puts back the catalog as it was before them.
fn restore_catalog_after(import_count: Size) {
  backup =
    ["0", "1", "end"].map(suffix => ("db/catalog.{suffix}", contents_of("db/catalog.{suffix}")))
  for _ in 0..import_count { expect run_command("db import hill hill.csv").exit_code == 0 }
  for (file, contents) in backup { write_file(file, contents) }
}

test "an old copy of the catalog is refused" with scenarios {
  with_store(() => {
    restore_catalog_after(each(1, 2))
    expect_damaged_catalog()
  })
}

test "an old catalog is refused while any file is left that an interrupted import can't explain"
    with scenarios {
  with_store(() => {
    restore_catalog_after(4)
    var left = Map<Int, List<u8>>()
    for number in 3..=6 {
      file = "db/revisions/00000{number}.samples"
      if each(true, false) { left[number] = contents_of(file) } else { remove_file(file) }
    }

    // The first version made no receipts, so its stores only have the samples to go by.
    receipt = each(none, some(3), some(6))
    for number in 3..=6 {
      if receipt != number { remove_file("db/revisions/00000{number}.stored") }
    }

    if receipt is not none or left.any((number, _) => number > 3) {
      expect_damaged_catalog()
      for number, contents in left {
        expect contents_of("db/revisions/00000{number}.samples") == contents
      }
    } else {
      expect run_command("db check") == printed("ok: 2 revisions of 1 path\n")
      expect run_command("db import hill -", input: "7,7")
        == printed("stored revision 3 of hill: 1 sample\n")
      expect run_command("db show hill") == printed("{header}7,7\n")
    }
  })
}

test "a file number with more than six digits is still found" with scenarios {
  with_store(() => {
    write_file("db/revisions/1000000.samples", "")
    expect_damaged_catalog()
  })
}

test "other files among the samples aren't taken for revisions" with scenarios {
  with_store(() => {
    for name in [
      ".DS_Store", "000009", "000009.samples.bak", "9.samples", "+00009.samples", "9.stored",
    ] {
      write_file("db/revisions/{name}", "")
    }

    expect run_command("db import hill hill.csv").exit_code == 0
    expect run_command("db check") == printed("ok: 3 revisions of 1 path\n")
  })
}

// What may happen to one file of the catalog. `rolled_back` undoes what the last import did to it.
type Fate = kept | removed | emptied | zeroed | rolled_back

// Makes a store, and does something to each file of its catalog, in every combination. The store is
// a new one with its first revision, or an older one whose log is in its first or its second file.
// The scene gets the number of the last revision of "hill", which holds hill.csv.
fn with_catalog_damage(scene: fn(Int)) {
  with_tool(() => {
    match each("new", "closed", "interrupted") {
      "closed" => write_store(closed_store)
      "interrupted" => write_store(interrupted_store)
      else => {}
    }

    earlier = snapshot().files
    report = run_command("db import hill hill.csv").stdout
    revision = report.words().get(2)?.to_int() else panic("the import reports its revision")
    for file in ["db/catalog.0", "db/catalog.1", "db/catalog.end"] {
      match each(Fate.all) {
        :kept => {}
        :removed => remove_file(file)
        :emptied => write_file(file, "")
        :zeroed => write_file(file, List.filled(contents_of(file).size, u8(0)))
        :rolled_back => if earlier.get(file) is some(was) {
          write_file(file, was)
        } else {
          remove_file(file)
        }
      }
    }

    scene(revision)
  })
}

// What's left of a damaged store may be all that its owner has to recover it from.
test "an import refuses just the catalogs that check does, and then changes no file"
    with scenarios {
  set_time_limit(120s)
  with_catalog_damage(_ => {
    before = snapshot()
    verdict = run_command("db check").exit_code
    expect run_command("db import hill resurvey.csv").exit_code == verdict
    if verdict != 0 { expect verdict == 3 and snapshot() == before }
  })
}

test "whatever happens to the catalog, a reported revision is still there or damage is reported"
    with scenarios {
  set_time_limit(120s)
  with_catalog_damage(revision => {
    if each(true, false) {
      newest = snapshot().files.keys().filter(file => file.ends_with(".samples")).max()
      remove_file(newest else panic("the store has a revision"))
    }

    // Another import mustn't take its number either.
    for _ in 0..2 {
      shown = run_command("db show hill -r {revision}")
      expect shown == printed("{header}{hill}") or (shown.exit_code == 3 and shown.stdout == "")
      _ = run_command("db import hill resurvey.csv")
    }
  })
}
