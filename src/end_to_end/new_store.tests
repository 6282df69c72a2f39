// A first import into a folder that has the user's own files in it.
import io
import server/scenarios { main_host, read_file_bytes, run_command, write_file }
import ../main { header, hill, no_catalog, printed, refusal, snapshot, store_or_not, with_tool }

test "a first import leaves my own catalog.end or revisions alone, and says what to do"
    with scenarios {
  with_tool(() => {
    mine = each("site/catalog.end", "site/revisions/notes.txt")
    write_file(mine, "0,7\n10,8\n20,9\n")
    expect run_command("site import hill hill.csv") == refusal(3, no_catalog)
    expect run_command("other import mine {mine}").stdout
      == "stored revision 1 of mine: 3 samples\n"
  })
}

test "a store can be created beside the survey and other files" with scenarios {
  with_tool(() => {
    write_file("site/hill.csv", hill)
    write_file("site/plan.txt", "Two poles.\n")
    expect run_command("site import hill site/hill.csv").stdout
      == "stored revision 1 of hill: 5 samples\n"
  })
}

// Puts every combination of a user's files in "site", under the names that a store uses and beside
// others. Returns whether any could be taken for the remains of a store.
fn fill_site() -> Bool {
  for name in ["plan.txt", "catalog", "catalog.2", "catalog.torn", "000001.samples"] {
    write_file("site/{name}", "Mine.\n")
  }

  var has_remains = false
  for name in ["catalog.0", "catalog.1", "catalog.end"] {
    contents = each(none, some(""), some("Mine.\n")) else continue
    write_file("site/{name}", contents)
    if contents != "" { has_remains = true }
  }

  match each("none", "a file", "an empty folder", "notes.txt", "000001.samples") {
    "none" => return has_remains
    "a file" => write_file("site/revisions", "")
    "an empty folder" => main_host().run_function(() => io.make_folders("site/revisions"))
    name => write_file("site/revisions/{name}", "Mine.\n")
  }

  true
}

test "whatever is in a folder with no store, an import loses none of it" with scenarios {
  set_time_limit(120s)
  with_tool(() => {
    _ = fill_site()
    before = snapshot().files
    _ = run_command("site import hill hill.csv")
    for file, contents in before {
      if not contents.is_empty() { expect read_file_bytes(file) == contents }
    }
  })
}

test "a folder with no catalog is refused just when it may have the remains of a store"
    with scenarios {
  set_time_limit(120s)
  with_tool(() => {
    if not fill_site() {
      expect run_command("site import hill hill.csv").exit_code == 0
      expect run_command("site show hill") == printed("{header}{hill}")
      return
    }

    before = snapshot()
    for command in [
      "import hill hill.csv",
      "show hill",
      "diff hill 1 1",
      "clearance hill -",
      "list",
      "check",
    ] {
      outcome = run_command("site {command}")
      expect outcome.exit_code == 3 and outcome.stdout == ""
      expect outcome.stderr.contains(store_or_not)
    }

    expect snapshot() == before
  })
}

// README.md warns of this, since such files can't be told from what an interrupted import left.
test "my own files are written over if they look like the start of a catalog" with scenarios {
  with_tool(() => {
    mine = ["site/catalog.end", "site/revisions/000001.samples"]
    for file in mine { write_file(file, "Mine.\n") }
    write_file("site/catalog.0", each("\n", "\u{0}"))
    write_file("site/catalog.1", "")
    expect run_command("site list") == printed("path,revision,samples\n")
    expect run_command("site import hill hill.csv").exit_code == 0
    for file in mine { expect read_file_bytes(file) != "Mine.\n".bytes }
  })
}
