// Importing revisions, and reading them with `show`, `diff` and `list`.
import server/scenarios { CommandResult, run_command, write_file }
import ../main {
  header, height_header, hill, line_header, printed, refusal, resurvey, snapshot, with_store,
  with_tool,
}

type Name = ridge | valley
type Elevations = List<i16> where it.size > 0
type Imports = List<(Name, Elevations)> where it.size <= 5

test "an import reads back, and changes nothing that an earlier revision returns" (imports: Imports)
    with scenarios {
  with_tool(() => {
    var answers = Map<Text, CommandResult>()
    for at, (name, elevations) in imports {
      var survey = ""
      for distance, elevation in elevations { survey.add("{distance},{elevation}\n") }
      expect run_command("db import {name} -", input: survey).exit_code == 0

      raw = "db show {name} -r {imports[..=at].count(other => other.0 == name)}"
      answers[raw] = printed("{header}{survey}")
      answers["{raw} -t 9"] = run_command("db show {name} -t 9")
      for query, answer in answers { expect run_command(query) == answer }
    }
  })
}

test "names are compared exactly, and the same samples make another revision" with scenarios {
  with_store(() => {
    expect run_command("db import Hill hill.csv")
      == printed("stored revision 1 of Hill: 5 samples\n")
    expect run_command("db import Hill hill.csv")
      == printed("stored revision 2 of Hill: 5 samples\n")
    expect run_command("db show hill") == printed("{header}{resurvey}")
    expect run_command("db show HILL") == refusal(1, "there's no path called HILL")
  })
}

test "a survey that can't be read stores nothing" with scenarios {
  with_tool(() => {
    expect run_command("db import hill -", input: "0,0\n0,1\n")
      == refusal(1, "line 2: the distance has to be greater than the one before")
    expect run_command("db import hill -") == refusal(1, "there are no samples")
    expect run_command("db import hill x.csv") == refusal(2, "\"x.csv\": no such file or folder")
    expect run_command("db list") == refusal(2, "there's no store in that folder")
  })
}

test "a spreadsheet's survey and its resurvey go through every command" with scenarios {
  path = "'North, 132kV'"
  first = "\u{feff}Distance, Elevation\r\n-100, -20\r\n\r\n0,+15\r\n300,025\r\n700,10"
  second = "-100,-20\n0,12\n100,20\n700,14\n900,3\n"
  changes = """
    distance_cm,change,before_cm,after_cm,rise_cm
    0,lowered,15,12,-3
    100,added,,20,1
    300,removed,25,,-7
    700,raised,10,14,4
    900,added,,3,
    """

  with_tool(() => {
    write_file("first.csv", first)
    stored = run_command("db import {path} first.csv")
    expect stored.exit_code == 0
    expect stored.stdout == "stored revision 1 of North, 132kV: 4 samples\n"
    expect run_command("db import {path} -", input: "{header}-100,-20\n\n0,12\n0,13\n")
      == refusal(1, "line 5: the distance has to be greater than the one before")
    expect run_command("db import {path} -", input: second)
      == printed("stored revision 2 of North, 132kV: 5 samples\n")

    expect run_command("db show {path} -r 1") == printed("{header}-100,-20\n0,15\n300,25\n700,10\n")
    expect run_command("db diff {path} 1 2") == printed("{changes}\n")
    expect run_command("db list")
      == printed("path,revision,samples\n\"North, 132kV\",1,4\n\"North, 132kV\",2,5\n")
    expect run_command("db check") == printed("ok: 2 revisions of 1 path\n")
    line = "{height_header}0,900,50\n\n700,9.5,0\n"
    expect run_command("db clearance {path} -", input: line) == refusal(
      1,
      "line 4: expected a distance, a height and a sag in whole centimetres, as in 0,900,50",
    )
  })
}

test "any revision can be shown raw or simplified" with scenarios {
  with_store(() => {
    expect run_command("db show hill") == printed("{header}{resurvey}")
    expect run_command("db show hill --revision 1") == printed("{header}{hill}")
    expect run_command("db show hill -r 1 --tolerance 20") == printed("{header}0,0\n20,59\n40,0\n")
    expect run_command("db show hill -r 1 -t 0") == printed("{header}{hill}")
  })
}

test "diff lists each sample that changed, and how far the ground rose there" with scenarios {
  columns = "distance_cm,change,before_cm,after_cm,rise_cm\n"
  changes = """
    10,raised,30,35,5
    15,added,,36,1
    20,removed,40,,-6
    30,lowered,30,28,-2
    50,added,,-4,
    """

  with_store(() => {
    expect run_command("db diff hill 1 2") == printed("{columns}{changes}\n")
    expect run_command("db diff hill 2 1").stdout.starts_with("{columns}10,lowered,35,30,-5\n")
    expect run_command("db diff hill 2 2") == printed(columns)
    expect run_command("db diff hill 1 3")
      == refusal(1, "there's no revision 3 of hill, whose latest is 2")
  })
}

test "the list is sorted by path, and quotes a name that needs it" with scenarios {
  with_store(() => {
    expect run_command("db import a,b/../c -", input: "5,5")
      == printed("stored revision 1 of a,b/../c: 1 sample\n")
    expect run_command("db list")
      == printed("path,revision,samples\n\"a,b/../c\",1,1\nhill,1,5\nhill,2,6\n")
    expect run_command("db list hill") == printed("path,revision,samples\nhill,1,5\nhill,2,6\n")
  })
}

test "asking for what isn't there is refused" with scenarios {
  with_store(() => {
    expect run_command("db show dale") == refusal(1, "there's no path called dale")
    expect run_command("db list dale") == refusal(1, "there's no path called dale")
    for revision in [3, 0, -1] {
      expect run_command("db show hill -r {revision}")
        == refusal(1, "there's no revision {revision} of hill, whose latest is 2")
    }

    expect run_command("other list") == refusal(2, "there's no store in that folder")
    expect run_command("db show hill -t -1").exit_code == 2
    expect run_command("db import a\u{7}b hill.csv").exit_code == 2
  })
}

test "no command but import changes the disk" with scenarios {
  with_store(() => {
    write_file("line.csv", "{line_header}0,50,0\n40,50,0\n")
    before = snapshot()
    for store in ["db", "other", "hill.csv"] {
      for query in ["list", "show hill", "show hill -t 5", "show dale", "diff hill 1 2", "check"] {
        _ = run_command("{store} {query}")
      }

      _ = run_command("{store} clearance hill line.csv --need {each(0, 99)}")
    }

    expect snapshot() == before
  })
}
