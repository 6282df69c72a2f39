// The `clearance` command, with supports that are given by elevation and by height.
import server/scenarios { CommandResult, run_command, write_file }
import ../main {
  header, height_header, line_header, printed, refusal, row_columns, with_store, with_tool,
}

const radio_link = "{line_header}45000,13700,0\n2100000,12700,0\n"
const heights = "{height_header}0,1600,700\n25000,1500,400\n45000,1000,300\n60000,1200,0\n"

// Starts with two revisions of the path "vale", and a line of two spans in wire.csv.
fn with_vale(scene: fn()) {
  first =
    "0,10000\n20000,10000\n30000,10400\n45000,10900\n60000,10200\n1200000,11500\n2000000,10000"
  second = "0,10000\n20000,10000\n30000,10400\n40000,11000\n44000,10700\n48000,11100\n60000,10200\n"
    + "1200000,11500\n2100000,10000\n"
  with_tool(() => {
    expect run_command("db import vale -", input: "{header}{first}\n").stdout
      == "stored revision 1 of vale: 7 samples\n"
    expect run_command("db import vale -", input: "{header}{second}")
      == printed("stored revision 2 of vale: 9 samples\n")
    write_file("wire.csv", "{line_header}0,11600,800\n30000,11900,600\n60000,12000,0\n")
    scene()
  })
}

fn found_short(stdout: Str) -> CommandResult { CommandResult { exit_code: 6, stdout } }

test "clearance has a row for each span, and exits with 6 if any is short" with scenarios {
  with_vale(() => {
    first = "{row_columns}\n0,30000,942,13594,ok\n"
    expect run_command("db clearance vale wire.csv -r 1 --need 450")
      == printed("{first}30000,60000,450,45000,ok\n")
    expect run_command("db clearance vale wire.csv --revision 1 --need 451")
      == found_short("{first}30000,60000,450,45000,short\n")
    expect run_command("db clearance vale wire.csv") == printed("{first}30000,60000,284,48000,ok\n")
  })
}

test "a radio link has to clear the earth's bulge and its Fresnel zone" with scenarios {
  with_vale(() => {
    expect run_command("db clearance vale - --radio 6000", input: radio_link)
      == printed("{row_columns}\n45000,2100000,71,1200000,ok\n")
    expect run_command("db clearance vale - --radio 6000 --earth 4247", input: radio_link)
      == found_short("{row_columns}\n45000,2100000,-541,1200000,short\n")
  })
}

test "the earth's radius is 8495 km unless it's given" with scenarios {
  with_tool(() => {
    expect run_command("db import sea -", input: "0,0\n100000000,0").exit_code == 0

    // The bulge is 10^16 / (800,000 × 8495) = 1,471,453.8, and the zone is 0.52.
    link = "{line_header}0,0,0\n100000000,0,0"
    expect run_command("db clearance sea - --radio 1000000000000", input: link)
      == found_short("{row_columns}\n0,100000000,-1471455,50000000,short\n")
  })
}

test "breaches are the runs of short places, each with its own least" with scenarios {
  with_vale(() => {
    expect run_command("db clearance vale wire.csv --need 450 --breaches")
      == found_short("{row_columns}\n39412,40923,400,40000,short\n46066,49679,284,48000,short\n")
    expect run_command("db clearance vale wire.csv --need 284 --breaches")
      == printed("{row_columns}\n")
    expect run_command(
      "db clearance vale - --radio 6000 --earth 4247 --breaches",
      input: radio_link,
    ) == found_short("{row_columns}\n886521,1464846,-541,1200000,short\n")
  })
}

test "a short support is in a breach of each of its spans" with scenarios {
  with_store(() => {
    line = "{line_header}0,100,0\n20,39,0\n40,100,0"
    expect run_command("db clearance hill - -r 1 --breaches", input: line)
      == found_short("{row_columns}\n20,20,-1,20,short\n20,20,-1,20,short\n")
  })
}

test "since adds each row's least over another revision, if that covers the row" with scenarios {
  with_vale(() => {
    columns = "{row_columns},was_cm\n"
    expect run_command("db clearance vale wire.csv --need 450 --since 1")
      == found_short("{columns}0,30000,942,13594,ok,942\n30000,60000,284,48000,short,450\n")
    expect run_command("db clearance vale wire.csv --need 450 --breaches --since 1")
      == found_short("{columns}39412,40923,400,40000,short,616\n46066,49679,284,48000,short,506\n")
    expect run_command("db clearance vale - --radio 6000 --since 1", input: radio_link)
      == printed("{columns}45000,2100000,71,1200000,ok,\n")
    expect run_command("db clearance vale wire.csv --need 450 -r 1 --since 2")
      == printed("{columns}0,30000,942,13594,ok,942\n30000,60000,450,45000,ok,284\n")
    expect run_command("db clearance vale wire.csv --breaches --since 2") == printed(columns)
  })
}

test "a revision of one sample covers a breach at just that distance" with scenarios {
  with_store(() => {
    expect run_command("db import hill -", input: "20,35").exit_code == 0
    line = "{line_header}0,39,0\n40,39,0"
    expect run_command("db clearance hill - -r 1 --breaches --since 3", input: line)
      == found_short("{row_columns},was_cm\n20,20,-1,20,short,4\n")
    expect run_command("db clearance hill - -r 1 --breaches --since 3 --need 1", input: line)
      == found_short("{row_columns},was_cm\n19,21,-1,20,short,\n")
  })
}

test "heights stand on the checked revision, and for was_cm on the other" with scenarios {
  with_vale(() => {
    write_file("heights.csv", heights)
    expect run_command("db clearance vale heights.csv -r 1 --need 600") == printed(
      "{row_columns}\n0,25000,949,12054,ok\n25000,45000,799,37917,ok\n45000,60000,791,51250,ok\n"
    )

    columns = "{row_columns},was_cm\n"
    expect run_command("db clearance vale heights.csv --need 600 --since 1") == found_short(
      "{columns}0,25000,949,12054,ok,949\n"
        + "25000,45000,475,40000,short,799\n45000,60000,428,48000,short,791\n"
    )
    expect run_command("db clearance vale heights.csv --need 600 --breaches --since 1")
      == found_short("{columns}35979,41007,475,40000,short,799\n47044,53647,428,48000,short,791\n")
  })
}

test "with heights, was_cm is empty unless the other revision covers both supports" with scenarios {
  with_vale(() => {
    columns = "{row_columns},was_cm\n"
    link = "Distance_cm, HEIGHT_CM, sag_cm\n45000,2900,0\n2100000,2700,0\n"
    expect run_command(
      "db clearance vale - --radio 6000 --earth 4247 --breaches --since 1",
      input: link,
    ) == found_short("{columns}886521,1464846,-541,1200000,short,\n")

    // The breach is just the hilltop, so its was_cm leaves out the later survey's peak at 10.
    expect run_command("db import hill hill.csv").exit_code == 0
    (from, to, was) = each((0, 40, "4"), (1, 40, ""), (0, 39, ""))
    expect run_command("db import hill -", input: "{from},0\n10,90\n20,35\n{to},0").exit_code == 0
    line = "{height_header}0,39,0\n40,39,0"
    expect run_command("db clearance hill - -r 1 --breaches --since 2", input: line)
      == found_short("{columns}20,20,-1,20,short,{was}\n")
  })
}

test "a span's was_cm is its least_cm over that revision" with scenarios {
  with_vale(() => {
    write_file("heights.csv", "{height_header}7,1600,700\n25013,1500,400\n44999,0,3\n1999999,900,0")
    command = "db clearance vale heights.csv {each("--need 600", "--radio 6000 --earth 4247")}"
    (checked, other) = each((1, 2), (2, 1))
    now = run_command("{command} -r {checked} --since {other}").stdout.lines()
    before = run_command("{command} -r {other}").stdout.lines()
    expect now.size == 4 and before.size == 4
    for row in 1..4 {
      expect now[row].split(',').get(5) == before[row].split(',').get(2)
    }
  })
}

test "a line that may have been cut off is checked as far as it goes" with scenarios {
  with_store(() => {
    expect run_command("db clearance hill - -r 1", input: "{height_header}0,50,0\n10,50,0\n")
      == printed("{row_columns}\n0,10,50,0,ok\n")
  })
}

test "a bad line, or one that goes beyond the survey, is refused" with scenarios {
  with_vale(() => {
    beyond = refusal(1, "the line goes beyond the survey, which runs from 0 to 2000000")
    expect run_command("db clearance vale - -r 1 --radio 6000", input: radio_link) == beyond
    for rows in ["-1,0,0\n5,0,0", "0,0,0\n5,0,0\n2000001,0,0"] {
      expect run_command("db clearance vale - -r 1", input: "{line_header}{rows}") == beyond
    }

    expect run_command("db clearance vale -", input: "{line_header}0,0,0\n\n5,0,-1\n9,0,0")
      == refusal(1, "line 4: a sag can't be negative")
    expect run_command("db clearance vale -") == refusal(1, "a line needs at least two supports")
    expect run_command("db clearance vale x.csv") == refusal(2, "\"x.csv\": no such file or folder")
  })
}

test "a bad line of heights, or one that goes beyond the survey, is refused" with scenarios {
  with_vale(() => {
    expect run_command("db clearance vale -", input: "{height_header}0,0,0\n20000,-1,0\n")
      == refusal(1, "line 3: a height can't be negative")
    both = "{height_header}{line_header}0,11600,0\n20000,11600,0\n"
    expect run_command("db clearance vale -", input: both) == refusal(
      1,
      "line 2: a file can't have both the header for elevations and the one for heights",
    )
    for heading in ["", "distance_cm,top_cm,sag_cm\n"] {
      expect run_command("db clearance vale -", input: "{heading}0,0,0\n5,0,0") == refusal(
        1,
        "line 1: expected the header distance_cm,elevation_cm,sag_cm or distance_cm,height_cm,sag_cm",
      )
    }

    for rows in ["-1,0,0\n5,0,0", "0,0,0\n2000001,0,0"] {
      expect run_command("db clearance vale - -r 1 --since 2", input: "{height_header}{rows}")
        == refusal(1, "the line goes beyond the survey, which runs from 0 to 2000000")
    }
  })
}

test "clearance refuses a number that's out of range, and an earth with no radio" with scenarios {
  with_vale(() => {
    most = "999999999999999999"
    for option in ["--need ", "--radio ", "--radio 1 --earth "] {
      for number in ["-1", "1.5", "1e3", "1_0", "0x10", "ten", "1000000000000000000", "9{most}"] {
        outcome = run_command("db clearance vale wire.csv {option}{number}")
        expect outcome.exit_code == 2 and outcome.stdout == ""
      }
    }

    for options in ["--radio 0", "--radio 1 --earth 0", "--earth 8495"] {
      outcome = run_command("db clearance vale wire.csv {options}")
      expect outcome.exit_code == 2 and outcome.stdout == ""
    }

    expect run_command("db clearance vale wire.csv --need 0{most}").exit_code == 6
    expect run_command("db clearance vale wire.csv --radio {most} --earth {most}").exit_code == 0
  })
}

test "clearance meets what's missing or damaged as show does" with scenarios {
  with_vale(() => {
    write_file("db/revisions/000001.samples", "0,0")
    for (store, revision) in [
      ("db", "dale"),
      ("db", "vale -r 3"),
      ("db", "vale -r 0"),
      ("db", "vale -r 1"),
      ("no", "vale"),
    ] {
      shown = run_command("{store} show {revision}")
      expect shown.exit_code != 0 and run_command("{store} clearance {revision} wire.csv") == shown
    }

    for revision in [3, 0, -1, 1] {
      expect run_command("db clearance vale wire.csv --breaches --since {revision}")
        == run_command("db show vale -r {revision}")
    }
  })
}
