// These tests run the real main on a simulated machine.
import server/scenarios { CommandResult, run_command }

const header = "distance_cm,elevation_cm\n"
const hill = "0,0\n10,30\n20,40\n30,30\n40,0\n"
const resurvey = "0,0\n10,35\n15,36\n30,28\n40,0\n50,-4\n"

fn with_tool(scene: fn()) {
  files: [(Str, [u8]); 2] = [("hill.csv", hill), ("resurvey.csv", resurvey)]
  scenarios.run(main, autostart: false, files: files, scene)
}

// Starts with a store that has two revisions of the path "hill".
fn with_store(scene: fn()) {
  with_tool(() => {
    expect run_command("db import hill hill.csv").stdout == "stored revision 1 of hill: 5 samples\n"
    expect run_command("db import hill resurvey.csv")
      == printed("stored revision 2 of hill: 6 samples\n")
    scene()
  })
}

fn printed(stdout: Str) -> CommandResult { CommandResult { stdout } }

fn refusal(exit_code: Int, message: Str) -> CommandResult {
  CommandResult { exit_code, stderr: "profiles: {message}\n" }
}

test "any revision can be shown raw or simplified" with scenarios {
  with_store(() => {
    expect run_command("db show hill") == printed("{header}{resurvey}")
    expect run_command("db show hill --revision 1") == printed("{header}{hill}")
    expect run_command("db show hill -r 1 --tolerance 20") == printed("{header}0,0\n20,59\n40,0\n")
    expect run_command("db show hill -r 1 -t 0") == printed("{header}{hill}")
  })
}

test "the list is sorted by path, and quotes a name that needs it" with scenarios {
  with_store(() => {
    expect run_command("db import a,b/../c -", input: "5,5")
      == printed("stored revision 1 of a,b/../c: 1 sample\n")
    expect run_command("db list")
      == printed("path,revision,samples\n\"a,b/../c\",1,1\nhill,1,5\nhill,2,6\n")
    expect run_command("db list hill") == printed("path,revision,samples\nhill,1,5\nhill,2,6\n")
  })
}

test "asking for what isn't there is refused" with scenarios {
  with_store(() => {
    expect run_command("db show dale") == refusal(1, "there's no path called dale")
    expect run_command("db list dale") == refusal(1, "there's no path called dale")
    for revision in [3, 0, -1] {
      expect run_command("db show hill -r {revision}")
        == refusal(1, "there's no revision {revision} of hill, whose latest is 2")
    }

    expect run_command("other list") == refusal(2, "there's no store in that folder")
    expect run_command("db show hill -t -1").exit_code == 2
    expect run_command("db import a\u{7}b hill.csv").exit_code == 2
  })
}

test "a survey that can't be read stores nothing" with scenarios {
  with_tool(() => {
    expect run_command("db import hill -", input: "0,0\n0,1\n")
      == refusal(1, "line 2: the distance has to be greater than the one before")
    expect run_command("db import hill -") == refusal(1, "there are no samples")
    expect run_command("db import hill x.csv") == refusal(2, "\"x.csv\": no such file or folder")
    expect run_command("db list") == refusal(2, "there's no store in that folder")
  })
}

type Name = ridge | valley
type Elevations = List<i16> where it.size > 0
type Imports = List<(Name, Elevations)> where it.size <= 5

test "an import reads back, and changes nothing that an earlier revision returns" (imports: Imports)
    with scenarios {
  with_tool(() => {
    var answers = Map<Text, CommandResult>()
    for at, (name, elevations) in imports {
      var survey = ""
      for distance, elevation in elevations { survey.add("{distance},{elevation}\n") }
      expect run_command("db import {name} -", input: survey).exit_code == 0

      raw = "db show {name} -r {imports[..=at].count(other => other.0 == name)}"
      answers[raw] = printed("{header}{survey}")
      answers["{raw} -t 9"] = run_command("db show {name} -t 9")
      for query, answer in answers { expect run_command(query) == answer }
    }
  })
}
