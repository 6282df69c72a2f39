// Files of samples that are damaged, missing or unreadable.
import io
import server/scenarios { CommandResult, main_host, remove_file, run_command, write_file }
import ../main { contents_of, header, hill, printed, refusal, with_store }

test "check names every damaged revision, and the others can still be read" with scenarios {
  with_store(() => {
    expect run_command("db import dale hill.csv").exit_code == 0
    expect run_command("db check") == printed("ok: 3 revisions of 2 paths\n")

    write_file("db/revisions/000002.samples", contents_of("db/revisions/000001.samples"))
    remove_file("db/revisions/000003.samples")
    missing = refusal(3, "revision 1 of dale is damaged: its file of samples is missing")
    swapped = refusal(3, "revision 2 of hill is damaged: its samples don't match their checksum")
    expect run_command("db show dale") == missing
    expect run_command("db show hill -t 5") == swapped
    expect run_command("db show hill -r 1") == printed("{header}{hill}")
    expect run_command("db check") == CommandResult {
      exit_code: 3,
      stderr: "{missing.stderr}{swapped.stderr}profiles: 2 of 3 revisions failed the check\n",
    }
  })
}

test "check doesn't call a store damaged because it may not read a file" with scenarios {
  with_store(() => {
    main_host().edit_disk(disk => disk.denied.push("db/revisions/000001.samples"))
    outcome = run_command("db check")
    expect outcome.exit_code == 2 and outcome.stdout == ""
    expect outcome.stderr.starts_with("profiles: couldn't read revision 1 of hill: ")
  })
}

table Condition | exit_code: Int {
  sound         | 0
  unreadable    | 2
  missing       | 3
  altered       | 3
}

test "show exits by the state of its revision, and check by the worst of them" with scenarios {
  with_store(() => {
    conditions = [each(Condition.all), each(Condition.all)]
    for at, condition in conditions {
      file = "db/revisions/00000{at + 1}.samples"
      match condition {
        :sound => {}
        :unreadable => main_host().edit_disk(disk => disk.denied.push(file))
        :missing => remove_file(file)
        :altered => write_file(file, "0,0")
      }

      expect run_command("db show hill -r {at + 1}").exit_code == condition.exit_code
    }

    expect run_command("db check").exit_code == conditions.map(c => c.exit_code).max()
  })
}

test "without its folder of samples, a store still lists its revisions" with scenarios {
  with_store(() => {
    main_host().run_function(() => io.remove_tree("db/revisions"))
    expect run_command("db list") == printed("path,revision,samples\nhill,1,5\nhill,2,6\n")
    expect run_command("db show hill")
      == refusal(3, "revision 2 of hill is damaged: its file of samples is missing")
  })
}
