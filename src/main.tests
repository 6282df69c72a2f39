// These tests run the real main on a simulated machine.
import io
import sim
import server/scenarios {
  CommandResult, check_concurrent, main_host, read_file_bytes, remove_file, run_command,
  start_command, write_file,
}
import ./end_to_end/old_stores { closed_store, interrupted_store, write_store }

pub const header = "distance_cm,elevation_cm\n"
pub const hill = "0,0\n10,30\n20,40\n30,30\n40,0\n"
pub const resurvey = "0,0\n10,35\n15,36\n30,28\n40,0\n50,-4\n"

pub const line_header = "distance_cm,elevation_cm,sag_cm\n"
pub const height_header = "distance_cm,height_cm,sag_cm\n"
pub const row_columns = "from_cm,to_cm,least_cm,at_cm,verdict"

pub const store_or_not =
  "this is either a damaged store or no store, and a new store needs a new or empty folder"

pub const no_catalog = "there's no complete catalog, so {store_or_not}"

pub fn with_tool(scene: fn()) {
  files: [(Str, [u8]); 2] = [("hill.csv", hill), ("resurvey.csv", resurvey)]
  scenarios.run(main, autostart: false, files: files, scene)
}

// Starts with a store that has two revisions of the path "hill".
pub fn with_store(scene: fn()) {
  with_tool(() => {
    expect run_command("db import hill hill.csv").stdout == "stored revision 1 of hill: 5 samples\n"
    expect run_command("db import hill resurvey.csv")
      == printed("stored revision 2 of hill: 6 samples\n")
    scene()
  })
}

pub fn printed(stdout: Str) -> CommandResult { CommandResult { stdout } }

pub fn refusal(exit_code: Int, message: Str) -> CommandResult {
  CommandResult { exit_code, stderr: "profiles: {message}\n" }
}

// All that's on the disk.
pub data Snapshot { files: Map<Text, List<u8>>, folders: Map<Text, Bool> }

pub fn snapshot() -> Snapshot {
  main_host().edit_disk(disk => Snapshot { files: disk.files, folders: disk.folders })
}

pub fn contents_of(file: Str) -> List<u8> {
  read_file_bytes(file) else panic("the store has this file")
}

// Commands whose answers, between them, show what's in the store.
pub fn state_queries() -> List<Text> {
  ["db list", "db show hill -r 1", "db show hill -r 2", "db show hill", "db show dale", "db check"]
}

test "any revision can be shown raw or simplified" with scenarios {
  with_store(() => {
    expect run_command("db show hill") == printed("{header}{resurvey}")
    expect run_command("db show hill --revision 1") == printed("{header}{hill}")
    expect run_command("db show hill -r 1 --tolerance 20") == printed("{header}0,0\n20,59\n40,0\n")
    expect run_command("db show hill -r 1 -t 0") == printed("{header}{hill}")
  })
}

test "diff lists each sample that changed, and how far the ground rose there" with scenarios {
  columns = "distance_cm,change,before_cm,after_cm,rise_cm\n"
  changes = """
    10,raised,30,35,5
    15,added,,36,1
    20,removed,40,,-6
    30,lowered,30,28,-2
    50,added,,-4,
    """

  with_store(() => {
    expect run_command("db diff hill 1 2") == printed("{columns}{changes}\n")
    expect run_command("db diff hill 2 1").stdout.starts_with("{columns}10,lowered,35,30,-5\n")
    expect run_command("db diff hill 2 2") == printed(columns)
    expect run_command("db diff hill 1 3")
      == refusal(1, "there's no revision 3 of hill, whose latest is 2")
  })
}

test "the list is sorted by path, and quotes a name that needs it" with scenarios {
  with_store(() => {
    expect run_command("db import a,b/../c -", input: "5,5")
      == printed("stored revision 1 of a,b/../c: 1 sample\n")
    expect run_command("db list")
      == printed("path,revision,samples\n\"a,b/../c\",1,1\nhill,1,5\nhill,2,6\n")
    expect run_command("db list hill") == printed("path,revision,samples\nhill,1,5\nhill,2,6\n")
  })
}

test "names are compared exactly, and the same samples make another revision" with scenarios {
  with_store(() => {
    expect run_command("db import Hill hill.csv")
      == printed("stored revision 1 of Hill: 5 samples\n")
    expect run_command("db import Hill hill.csv")
      == printed("stored revision 2 of Hill: 5 samples\n")
    expect run_command("db show hill") == printed("{header}{resurvey}")
    expect run_command("db show HILL") == refusal(1, "there's no path called HILL")
  })
}

test "asking for what isn't there is refused" with scenarios {
  with_store(() => {
    expect run_command("db show dale") == refusal(1, "there's no path called dale")
    expect run_command("db list dale") == refusal(1, "there's no path called dale")
    for revision in [3, 0, -1] {
      expect run_command("db show hill -r {revision}")
        == refusal(1, "there's no revision {revision} of hill, whose latest is 2")
    }

    expect run_command("other list") == refusal(2, "there's no store in that folder")
    expect run_command("db show hill -t -1").exit_code == 2
    expect run_command("db import a\u{7}b hill.csv").exit_code == 2
  })
}

test "a survey that can't be read stores nothing" with scenarios {
  with_tool(() => {
    expect run_command("db import hill -", input: "0,0\n0,1\n")
      == refusal(1, "line 2: the distance has to be greater than the one before")
    expect run_command("db import hill -") == refusal(1, "there are no samples")
    expect run_command("db import hill x.csv") == refusal(2, "\"x.csv\": no such file or folder")
    expect run_command("db list") == refusal(2, "there's no store in that folder")
  })
}

test "no command but import changes the disk" with scenarios {
  with_store(() => {
    write_file("line.csv", "{line_header}0,50,0\n40,50,0\n")
    before = snapshot()
    for store in ["db", "other", "hill.csv"] {
      for query in ["list", "show hill", "show hill -t 5", "show dale", "diff hill 1 2", "check"] {
        _ = run_command("{store} {query}")
      }

      _ = run_command("{store} clearance hill line.csv --need {each(0, 99)}")
    }

    expect snapshot() == before
  })
}

type Name = ridge | valley
type Elevations = List<i16> where it.size > 0
type Imports = List<(Name, Elevations)> where it.size <= 5

test "an import reads back, and changes nothing that an earlier revision returns" (imports: Imports)
    with scenarios {
  with_tool(() => {
    var answers = Map<Text, CommandResult>()
    for at, (name, elevations) in imports {
      var survey = ""
      for distance, elevation in elevations { survey.add("{distance},{elevation}\n") }
      expect run_command("db import {name} -", input: survey).exit_code == 0

      raw = "db show {name} -r {imports[..=at].count(other => other.0 == name)}"
      answers[raw] = printed("{header}{survey}")
      answers["{raw} -t 9"] = run_command("db show {name} -t 9")
      for query, answer in answers { expect run_command(query) == answer }
    }
  })
}

table Concurrent | arguments: Str {
  import_hill    | "db import hill hill.csv"
  import_other   | "db import hill resurvey.csv"
  import_dale    | "db import dale hill.csv"
  show           | "db show hill"
}

test "two commands at once act as if one ran after the other" (
  first: Concurrent,
  second: Concurrent,
) with scenarios {
  set_time_limit(120s)
  with_store(() => check_concurrent(first.arguments, second.arguments, reads: state_queries()))
}

test "imports that race to create a store each get a revision of their own" with scenarios {
  set_time_limit(120s)
  with_tool(() => {
    var reports = List<(Text, Text)>()
    simulate(only: [], () => {
      surveys: List<Text> = ["0,1\n", "0,2\n", "0,3\n"]
      imports = surveys.map(survey => start_command("db import hill -", piped_input: survey.bytes))
      for at, process in imports {
        expect process.wait_for_exit(1h) == 0
        reports.push((process.stdout(), surveys[at]))
      }
    })

    expect reports.size == 3
    for at, (report, survey) in reports.sorted() {
      expect report == "stored revision {at + 1} of hill: 1 sample\n"
      expect run_command("db show hill -r {at + 1}") == printed("{header}{survey}")
    }
  })
}

test "check names every damaged revision, and the others can still be read" with scenarios {
  with_store(() => {
    expect run_command("db import dale hill.csv").exit_code == 0
    expect run_command("db check") == printed("ok: 3 revisions of 2 paths\n")

    write_file("db/revisions/000002.samples", contents_of("db/revisions/000001.samples"))
    remove_file("db/revisions/000003.samples")
    missing = refusal(3, "revision 1 of dale is damaged: its file of samples is missing")
    swapped = refusal(3, "revision 2 of hill is damaged: its samples don't match their checksum")
    expect run_command("db show dale") == missing
    expect run_command("db show hill -t 5") == swapped
    expect run_command("db show hill -r 1") == printed("{header}{hill}")
    expect run_command("db check") == CommandResult {
      exit_code: 3,
      stderr: "{missing.stderr}{swapped.stderr}profiles: 2 of 3 revisions failed the check\n",
    }
  })
}

test "check doesn't call a store damaged because it may not read a file" with scenarios {
  with_store(() => {
    main_host().edit_disk(disk => disk.denied.push("db/revisions/000001.samples"))
    outcome = run_command("db check")
    expect outcome.exit_code == 2 and outcome.stdout == ""
    expect outcome.stderr.starts_with("profiles: couldn't read revision 1 of hill: ")
  })
}

table Condition | exit_code: Int {
  sound         | 0
  unreadable    | 2
  missing       | 3
  altered       | 3
}

test "show exits by the state of its revision, and check by the worst of them" with scenarios {
  with_store(() => {
    conditions = [each(Condition.all), each(Condition.all)]
    for at, condition in conditions {
      file = "db/revisions/00000{at + 1}.samples"
      match condition {
        :sound => {}
        :unreadable => main_host().edit_disk(disk => disk.denied.push(file))
        :missing => remove_file(file)
        :altered => write_file(file, "0,0")
      }

      expect run_command("db show hill -r {at + 1}").exit_code == condition.exit_code
    }

    expect run_command("db check").exit_code == conditions.map(c => c.exit_code).max()
  })
}

// With a catalog that lacks a revision, an import would give its number to other samples.
fn expect_damaged_catalog(message: Str = "the catalog is damaged") {
  for command in ["db check", "db show hill", "db import hill hill.csv", "db check"] {
    outcome = run_command(command)
    expect outcome.exit_code == 3 and outcome.stderr.contains(message)
  }
}

test "damage to the log is reported, unless it's after the last entry and loses nothing"
    with scenarios {
  set_time_limit(120s)
  with_store(() => {
    log = contents_of("db/catalog.0")
    used = log.find_last_where(byte => byte != 0) else panic("the log has entries")

    // The last line only marks the log as closed.
    closing_line = log[..used].find_last('\n') else panic("the log has lines")
    for at in 0..=used {
      var flipped = copy log
      flipped[at] ^= 0x10
      for damaged in [flipped, copy log[..at]] {
        write_file("db/catalog.0", damaged)
        if at < closing_line {
          expect_damaged_catalog()
        } else {
          expect run_command("db check") == printed("ok: 2 revisions of 1 path\n")
        }
      }
    }

    write_file("db/catalog.0", log)
    expect run_command("db show hill") == printed("{header}{resurvey}")
  })
}

test "a catalog that's gone isn't started again" with scenarios {
  with_store(() => {
    for suffix in each("0", "0 1", "0 1 end").words() { remove_file("db/catalog.{suffix}") }
    expect_damaged_catalog(no_catalog)
  })
}

test "an import doesn't start a catalog again over a store's only revision" with scenarios {
  with_tool(() => {
    expect run_command("db import hill hill.csv").exit_code == 0
    write_file("db/catalog.0", "")
    remove_file("db/catalog.1")
    expect_damaged_catalog(no_catalog)
  })
}

// Imports this many more revisions, and then puts back the catalog as it was before them.
fn restore_catalog_after(import_count: Size) {
  backup =
    ["0", "1", "end"].map(suffix => ("db/catalog.{suffix}", contents_of("db/catalog.{suffix}")))
  for _ in 0..import_count { expect run_command("db import hill hill.csv").exit_code == 0 }
  for (file, contents) in backup { write_file(file, contents) }
}

test "an old copy of the catalog is refused" with scenarios {
  with_store(() => {
    restore_catalog_after(each(1, 2))
    expect_damaged_catalog()
  })
}

test "an old catalog is refused while any file is left that an interrupted import can't explain"
    with scenarios {
  with_store(() => {
    restore_catalog_after(4)
    var left = Map<Int, List<u8>>()
    for number in 3..=6 {
      file = "db/revisions/00000{number}.samples"
      if each(true, false) { left[number] = contents_of(file) } else { remove_file(file) }
    }

    // The first version made no receipts, so its stores only have the samples to go by.
    receipt = each(none, some(3), some(6))
    for number in 3..=6 {
      if receipt != number { remove_file("db/revisions/00000{number}.stored") }
    }

    if receipt is not none or left.any((number, _) => number > 3) {
      expect_damaged_catalog()
      for number, contents in left {
        expect contents_of("db/revisions/00000{number}.samples") == contents
      }
    } else {
      expect run_command("db check") == printed("ok: 2 revisions of 1 path\n")
      expect run_command("db import hill -", input: "7,7")
        == printed("stored revision 3 of hill: 1 sample\n")
      expect run_command("db show hill") == printed("{header}7,7\n")
    }
  })
}

test "a file number with more than six digits is still found" with scenarios {
  with_store(() => {
    write_file("db/revisions/1000000.samples", "")
    expect_damaged_catalog()
  })
}

test "other files among the samples aren't taken for revisions" with scenarios {
  with_store(() => {
    for name in [
      ".DS_Store", "000009", "000009.samples.bak", "9.samples", "+00009.samples", "9.stored",
    ] {
      write_file("db/revisions/{name}", "")
    }

    expect run_command("db import hill hill.csv").exit_code == 0
    expect run_command("db check") == printed("ok: 3 revisions of 1 path\n")
  })
}

test "without its folder of samples, a store still lists its revisions" with scenarios {
  with_store(() => {
    main_host().run_function(() => io.remove_tree("db/revisions"))
    expect run_command("db list") == printed("path,revision,samples\nhill,1,5\nhill,2,6\n")
    expect run_command("db show hill")
      == refusal(3, "revision 2 of hill is damaged: its file of samples is missing")
  })
}

// What may happen to one file of the catalog. `rolled_back` undoes what the last import did to it.
type Fate = kept | removed | emptied | zeroed | rolled_back

// Makes a store, and does something to each file of its catalog, in every combination. The store is
// a new one with its first revision, or an older one whose log is in its first or its second file.
// The scene gets the number of the last revision of "hill", which holds hill.csv.
fn with_catalog_damage(scene: fn(Int)) {
  with_tool(() => {
    match each("new", "closed", "interrupted") {
      "closed" => write_store(closed_store)
      "interrupted" => write_store(interrupted_store)
      else => {}
    }

    earlier = snapshot().files
    report = run_command("db import hill hill.csv").stdout
    revision = report.words().get(2)?.to_int() else panic("the import reports its revision")
    for file in ["db/catalog.0", "db/catalog.1", "db/catalog.end"] {
      match each(Fate.all) {
        :kept => {}
        :removed => remove_file(file)
        :emptied => write_file(file, "")
        :zeroed => write_file(file, List.filled(contents_of(file).size, u8(0)))
        :rolled_back => if earlier.get(file) is some(was) {
          write_file(file, was)
        } else {
          remove_file(file)
        }
      }
    }

    scene(revision)
  })
}

// What's left of a damaged store may be all that its owner has to recover it from.
test "an import refuses just the catalogs that check does, and then changes no file"
    with scenarios {
  set_time_limit(120s)
  with_catalog_damage(_ => {
    before = snapshot()
    verdict = run_command("db check").exit_code
    expect run_command("db import hill resurvey.csv").exit_code == verdict
    if verdict != 0 { expect verdict == 3 and snapshot() == before }
  })
}

test "whatever happens to the catalog, a reported revision is still there or damage is reported"
    with scenarios {
  set_time_limit(120s)
  with_catalog_damage(revision => {
    if each(true, false) {
      newest = snapshot().files.keys().filter(file => file.ends_with(".samples")).max()
      remove_file(newest else panic("the store has a revision"))
    }

    // Another import mustn't take its number either.
    for _ in 0..2 {
      shown = run_command("db show hill -r {revision}")
      expect shown == printed("{header}{hill}") or (shown.exit_code == 3 and shown.stdout == "")
      _ = run_command("db import hill resurvey.csv")
    }
  })
}

test "half a catalog is a damaged store, even without the folder of samples" with scenarios {
  with_store(() => {
    main_host().run_function(() => io.remove_tree("db/revisions"))
    remove_file("db/catalog.{each(0, 1)}")
    before = snapshot()
    expect_damaged_catalog(no_catalog)
    expect snapshot() == before
  })
}

test "a first import leaves my own catalog.end or revisions alone, and says what to do"
    with scenarios {
  with_tool(() => {
    mine = each("site/catalog.end", "site/revisions/notes.txt")
    write_file(mine, "0,7\n10,8\n20,9\n")
    expect run_command("site import hill hill.csv") == refusal(3, no_catalog)
    expect run_command("other import mine {mine}").stdout
      == "stored revision 1 of mine: 3 samples\n"
  })
}

test "a store can be created beside the survey and other files" with scenarios {
  with_tool(() => {
    write_file("site/hill.csv", hill)
    write_file("site/plan.txt", "Two poles.\n")
    expect run_command("site import hill site/hill.csv").stdout
      == "stored revision 1 of hill: 5 samples\n"
  })
}

// Puts every combination of a user's files in "site", under the names that a store uses and beside
// others. Returns whether any could be taken for the remains of a store.
fn fill_site() -> Bool {
  for name in ["plan.txt", "catalog", "catalog.2", "catalog.torn", "000001.samples"] {
    write_file("site/{name}", "Mine.\n")
  }

  var has_remains = false
  for name in ["catalog.0", "catalog.1", "catalog.end"] {
    contents = each(none, some(""), some("Mine.\n")) else continue
    write_file("site/{name}", contents)
    if contents != "" { has_remains = true }
  }

  match each("none", "a file", "an empty folder", "notes.txt", "000001.samples") {
    "none" => return has_remains
    "a file" => write_file("site/revisions", "")
    "an empty folder" => main_host().run_function(() => io.make_folders("site/revisions"))
    name => write_file("site/revisions/{name}", "Mine.\n")
  }

  true
}

test "whatever is in a folder with no store, an import loses none of it" with scenarios {
  set_time_limit(120s)
  with_tool(() => {
    _ = fill_site()
    before = snapshot().files
    _ = run_command("site import hill hill.csv")
    for file, contents in before {
      if not contents.is_empty() { expect read_file_bytes(file) == contents }
    }
  })
}

test "a folder with no catalog is refused just when it may have the remains of a store"
    with scenarios {
  set_time_limit(120s)
  with_tool(() => {
    if not fill_site() {
      expect run_command("site import hill hill.csv").exit_code == 0
      expect run_command("site show hill") == printed("{header}{hill}")
      return
    }

    before = snapshot()
    for command in [
      "import hill hill.csv",
      "show hill",
      "diff hill 1 1",
      "clearance hill -",
      "list",
      "check",
    ] {
      outcome = run_command("site {command}")
      expect outcome.exit_code == 3 and outcome.stdout == ""
      expect outcome.stderr.contains(store_or_not)
    }

    expect snapshot() == before
  })
}

test "a store may be spelled with a dot at the end" with scenarios {
  with_tool(() => {
    expect run_command("db/. import hill hill.csv").stdout
      == "stored revision 1 of hill: 5 samples\n"
    expect run_command("db/. list") == printed("path,revision,samples\nhill,1,5\n")
    expect run_command("db/. clearance hill -", input: "{height_header}0,50,0\n10,50,0\n")
      == printed("{row_columns}\n0,10,50,0,ok\n")
  })
}

// Runs every command on this store, and returns what each did, and the files that are left.
fn outcomes_on(store: Str) -> (List<CommandResult>, Map<Text, List<u8>>) {
  commands = [
    "list",
    "import hill hill.csv",
    "import hill resurvey.csv",
    "show hill -t 5",
    "diff hill 1 2",
    "clearance hill -",
    "list",
    "check",
  ]

  line = "{height_header}0,50,0\n10,50,0\n"
  outcomes = commands.map(command => run_command("{store} {command}", input: line))
  (outcomes, snapshot().files)
}

test "however many dots and slashes follow a store's name, every command does the same"
    with scenarios {
  set_time_limit(120s)
  with_tool(() => {
    store = each("db", "new/db", "./db", "/here/db", "db.", "site", "hill.csv")
    ending = "{each("", "/", "/.")}{each("", "/", "/.")}/."
    write_file("site/catalog.end", "Mine.\n")

    expected = outcomes_on(store)
    for folder in ["db", "new", "db."] {
      main_host().run_function(() => io.remove_tree("./{folder}"))
    }

    expect outcomes_on("{store}{ending}") == expected
  })
}

test "the root and the working folder may have a final dot too" with scenarios {
  with_tool(() => {
    (store, spelling) = each((".", "./."), (".", ".//./."), ("/", "/."), ("/", "//./."))
    expect run_command("{spelling} list") == refusal(2, "there's no store in that folder")
    expect run_command("{spelling} import hill hill.csv").exit_code == 0
    expect run_command("{store} show hill") == printed("{header}{hill}")
  })
}
