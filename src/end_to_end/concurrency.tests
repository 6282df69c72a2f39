// Commands that run at the same time.
import sim
import server/scenarios { check_concurrent, run_command, start_command }
import ../main { header, printed, state_queries, with_store, with_tool }

table Concurrent | arguments: Str {
  import_hill    | "db import hill hill.csv"
  import_other   | "db import hill resurvey.csv"
  import_dale    | "db import dale hill.csv"
  show           | "db show hill"
}

test "two commands at once act as if one ran after the other" (
  first: Concurrent,
  second: Concurrent,
) with scenarios {
  set_time_limit(120s)
  with_store(() => check_concurrent(first.arguments, second.arguments, reads: state_queries()))
}

test "imports that race to create a store each get a revision of their own" with scenarios {
  set_time_limit(120s)
  with_tool(() => {
    var reports = List<(Text, Text)>()
    simulate(only: [], () => {
      surveys: List<Text> = ["0,1\n", "0,2\n", "0,3\n"]
      imports = surveys.map(survey => start_command("db import hill -", piped_input: survey.bytes))
      for at, process in imports {
        expect process.wait_for_exit(1h) == 0
        reports.push((process.stdout(), surveys[at]))
      }
    })

    expect reports.size == 3
    for at, (report, survey) in reports.sorted() {
      expect report == "stored revision {at + 1} of hill: 1 sample\n"
      expect run_command("db show hill -r {at + 1}") == printed("{header}{survey}")
    }
  })
}
