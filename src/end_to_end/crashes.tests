// Imports that meet a kill, a power cut, or a disk that fails or fills up.
import io
import sim
import server/scenarios { check_all_or_nothing, main_host, power_loss, run_command, set_disk_fault }
import ../main { header, hill, printed, refusal, resurvey, state_queries, with_store, with_tool }
import ./old_stores { expect_surveys, interrupted_store, write_store }

test "whatever fails, an import leaves a whole revision or none" with scenarios {
  set_time_limit(120s)

  // The log notes its length here, which is greater if it had to write an entry again.
  ignored_files: List<Text> = ["db/catalog.end"]
  with_store(
    () => check_all_or_nothing(
      "db import hill hill.csv",
      reads: state_queries(),
      ignored_files: ignored_files,
    )
  )
}

test "a revision that was reported or seen survives a power cut, even a store's first"
    with scenarios {
  set_time_limit(120s)
  with_tool(() => {
    var exit_code = -1
    simulate(() => { exit_code = run_command("db import hill hill.csv").exit_code })

    seen = run_command("db show hill -r 1")
    expect seen == printed("{header}{hill}") or (exit_code != 0 and seen.exit_code is 1 | 2)

    power_loss()
    expect run_command("db import hill resurvey.csv").exit_code == 0
    expect run_command("db show hill") == printed("{header}{resurvey}")
    if seen.exit_code == 0 { expect run_command("db show hill -r 1") == seen }
  })
}

test "what was seen after a fault in the log's recovery survives a power cut" with scenarios {
  set_time_limit(120s)
  with_tool(() => {
    write_store(interrupted_store)
    simulate(() => { _ = run_command("db import hill hill.csv") })
    seen = run_command("db list")
    expect seen.exit_code == 0

    power_loss()
    expect run_command("db list") == seen
    expect run_command("db import dale resurvey.csv").exit_code == 0
    expect run_command("db check").exit_code == 0
    expect_surveys([("hill -r 1", hill), ("hill -r 2", resurvey), ("dale", resurvey)])
  })
}

test "what was seen after the disk stopped syncing survives a power cut" with scenarios {
  set_time_limit(120s)
  with_tool(() => {
    if each(true, false) { expect run_command("db import dale hill.csv").exit_code == 0 }

    // An import syncs fewer times than this, so the last choices let it finish.
    good_syncs = each(0..=20)
    set_disk_fault(:error_after(good_syncs), optional: true)
    exit_code = run_command("db import hill hill.csv").exit_code
    if good_syncs == 20 { expect exit_code == 0 }
    set_disk_fault(:ok)

    seen = run_command("db show hill -r 1")
    is_stored = seen == printed("{header}{hill}")
    expect if is_stored {
      exit_code is 0 | 4
    } else {
      exit_code is 2 | 4 and seen.exit_code is 1 | 2
    }

    power_loss()
    expect run_command("db import hill resurvey.csv").exit_code == 0
    if is_stored { expect run_command("db show hill -r 1") == seen }
  })
}

test "an import that can't make its receipt says so, and its revision can be read" with scenarios {
  with_store(() => {
    main_host().edit_disk(disk => disk.denied.push("db/revisions/000003.stored"))
    outcome = run_command("db import dale hill.csv")
    expect outcome.exit_code == 4 and outcome.stdout == ""
    expect outcome.stderr.starts_with("profiles: revision 1 of dale was stored, but its receipt")
    expect run_command("db show dale") == printed("{header}{hill}")
  })
}

test "what interrupted imports left of a new store doesn't stop the next" with scenarios {
  set_time_limit(120s)
  with_tool(() => {
    simulate(() => {
      for _ in 0..2 { _ = run_command("db import hill hill.csv") }
    })

    if each(true, false) { power_loss() }
    expect run_command("db import hill resurvey.csv").exit_code == 0
    expect run_command("db show hill") == printed("{header}{resurvey}")
  })
}

// The first import can't write the log's spare file or its samples. The second empties the log to
// start it again, and then can't write its first line.
test "what imports left when the disk refused part of a new catalog doesn't stop the next"
    with scenarios {
  faults = [4, 5, 8].map(call => "error(Disk.write_at, {call}, failed(other))").join(", ")
  with_tool(() => {
    simulate(replay: faults, () => {
      for _ in 0..2 { expect run_command("db import hill hill.csv").exit_code == 2 }
    })

    expect run_command("db import hill resurvey.csv").stdout
      == "stored revision 1 of hill: 6 samples\n"
  })
}

test "what a first import left when the disk filled up doesn't stop the next" with scenarios {
  set_time_limit(120s)
  with_tool(() => {
    room = each(0..=200)
    main_host().edit_disk(disk => { disk.free_bytes = room })
    exit_code = run_command("db import hill hill.csv").exit_code
    if room == 200 { expect exit_code == 0 }

    main_host().edit_disk(disk => { disk.free_bytes = 1_000_000 })
    expect run_command("db import hill resurvey.csv").exit_code == 0
    expect run_command("db show hill") == printed("{header}{resurvey}")
  })
}

test "an import saves nothing beside a new log whose spare file was cut short" with scenarios {
  with_tool(() => {
    most_bytes = each(20, 63)
    main_host().edit_disk(disk => { disk.max_file_size = most_bytes })
    outcome = run_command("db import hill hill.csv")
    expect outcome == refusal(2, "couldn't finish creating the catalog, so nothing was stored")
    expect main_host().run_function(() => io.list_names("db")) == ["catalog.0", "catalog.1"]
  })
}
