// A store's folder that's spelled with dots and slashes at the end.
import io
import server/scenarios { CommandResult, main_host, run_command, write_file }
import ../main { header, height_header, hill, printed, refusal, row_columns, snapshot, with_tool }

test "a store may be spelled with a dot at the end" with scenarios {
  with_tool(() => {
    expect run_command("db/. import hill hill.csv").stdout
      == "stored revision 1 of hill: 5 samples\n"
    expect run_command("db/. list") == printed("path,revision,samples\nhill,1,5\n")
    expect run_command("db/. clearance hill -", input: "{height_header}0,50,0\n10,50,0\n")
      == printed("{row_columns}\n0,10,50,0,ok\n")
  })
}

// Runs every command on this store, and returns what each did, and the files that are left.
fn outcomes_on(store: Str) -> (List<CommandResult>, Map<Text, List<u8>>) {
  commands = [
    "list",
    "import hill hill.csv",
    "import hill resurvey.csv",
    "show hill -t 5",
    "diff hill 1 2",
    "clearance hill -",
    "list",
    "check",
  ]

  line = "{height_header}0,50,0\n10,50,0\n"
  outcomes = commands.map(command => run_command("{store} {command}", input: line))
  (outcomes, snapshot().files)
}

test "however many dots and slashes follow a store's name, every command does the same"
    with scenarios {
  set_time_limit(120s)
  with_tool(() => {
    store = each("db", "new/db", "./db", "/here/db", "db.", "site", "hill.csv")
    ending = "{each("", "/", "/.")}{each("", "/", "/.")}/."
    write_file("site/catalog.end", "Mine.\n")

    expected = outcomes_on(store)
    for folder in ["db", "new", "db."] {
      main_host().run_function(() => io.remove_tree("./{folder}"))
    }

    expect outcomes_on("{store}{ending}") == expected
  })
}

test "the root and the working folder may have a final dot too" with scenarios {
  with_tool(() => {
    (store, spelling) = each((".", "./."), (".", ".//./."), ("/", "/."), ("/", "//./."))
    expect run_command("{spelling} list") == refusal(2, "there's no store in that folder")
    expect run_command("{spelling} import hill hill.csv").exit_code == 0
    expect run_command("{store} show hill") == printed("{header}{hill}")
  })
}
