// Stores that an earlier version wrote.
import server/scenarios { run_command, write_file }
import ../main { header, hill, printed, resurvey, with_tool }

// These two stores were written by the first version of the program, and stand for those that users
// already have. If a test of them fails, mend the code, and never write them again. A new format
// gets another store beside them.
pub const closed_store = embed "../golden/closed_store/"

// Its second import was killed just after it had logged its entry. The third moved the log to its
// other file, saved its samples, and was killed before it logged them.
pub const interrupted_store = embed "../golden/interrupted_store/"

pub fn write_store(files: [(Str, [u8])]) {
  for (name, contents) in files { write_file("db/{name}", contents) }
}

fn closed_store_surveys() -> List<(Text, Text)> {
  var long = ""
  for i in 0..300 {
    long.add("{i * 250 - 1000},{i * i * 37 % 90_001 - 20_000}\n")
  }

  far = "999999999999999999"
  [
    ("hill -r 1", hill),
    ("hill -r 2", resurvey),
    ("Møre–Ålesund,132kV -r 1", long),
    ("limits -r 1", "-{far},{far}\n0,-1\n{far},-{far}\n"),
  ]
}

pub fn expect_surveys(surveys: [(Text, Text)]) {
  for (revision, survey) in surveys {
    expect run_command("db show {revision}") == printed("{header}{survey}")
  }
}

test "a store from the first version reads back, and takes more revisions" with scenarios {
  listing = """
    path,revision,samples
    "Møre–Ålesund,132kV",1,300
    hill,1,5
    hill,2,6
    limits,1,3
    """

  with_tool(() => {
    write_store(closed_store)
    expect run_command("db check") == printed("ok: 4 revisions of 3 paths\n")
    expect run_command("db list") == printed("{listing}\n")
    expect_surveys(closed_store_surveys())

    expect run_command("db import hill -", input: "7,7")
      == printed("stored revision 3 of hill: 1 sample\n")
    expect run_command("db check") == printed("ok: 5 revisions of 3 paths\n")
    expect_surveys(closed_store_surveys() + [("hill -r 3", "7,7\n")])
  })
}

test "a store that the first version left in the middle of an import recovers" with scenarios {
  with_tool(() => {
    write_store(interrupted_store)
    expect run_command("db check") == printed("ok: 2 revisions of 1 path\n")
    expect_surveys([("hill -r 1", hill), ("hill -r 2", resurvey)])

    expect run_command("db import hill -", input: "7,7").stdout
      == "stored revision 3 of hill: 1 sample\n"
    expect run_command("db check") == printed("ok: 3 revisions of 1 path\n")
    expect_surveys([("hill -r 1", hill), ("hill -r 2", resurvey), ("hill -r 3", "7,7\n")])
  })
}
