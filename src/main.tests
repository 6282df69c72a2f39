// Runs the real main on a simulated machine. The tests are in end_to_end/, with a file for each
// subject, and these are the helpers that they share.
import server/scenarios { CommandResult, main_host, read_file_bytes, run_command }

pub const header = "distance_cm,elevation_cm\n"
pub const hill = "0,0\n10,30\n20,40\n30,30\n40,0\n"
pub const resurvey = "0,0\n10,35\n15,36\n30,28\n40,0\n50,-4\n"

pub const line_header = "distance_cm,elevation_cm,sag_cm\n"
pub const height_header = "distance_cm,height_cm,sag_cm\n"
pub const row_columns = "from_cm,to_cm,least_cm,at_cm,verdict"

pub const store_or_not =
  "this is either a damaged store or no store, and a new store needs a new or empty folder"

pub const no_catalog = "there's no complete catalog, so {store_or_not}"

pub fn with_tool(scene: fn()) {
  files: [(Str, [u8]); 2] = [("hill.csv", hill), ("resurvey.csv", resurvey)]
  scenarios.run(main, autostart: false, files: files, scene)
}

// Starts with a store that has two revisions of the path "hill".
pub fn with_store(scene: fn()) {
  with_tool(() => {
    expect run_command("db import hill hill.csv").stdout == "stored revision 1 of hill: 5 samples\n"
    expect run_command("db import hill resurvey.csv")
      == printed("stored revision 2 of hill: 6 samples\n")
    scene()
  })
}

pub fn printed(stdout: Str) -> CommandResult { CommandResult { stdout } }

pub fn refusal(exit_code: Int, message: Str) -> CommandResult {
  CommandResult { exit_code, stderr: "profiles: {message}\n" }
}

// All that's on the disk.
pub data Snapshot { files: Map<Text, List<u8>>, folders: Map<Text, Bool> }

pub fn snapshot() -> Snapshot {
  main_host().edit_disk(disk => Snapshot { files: disk.files, folders: disk.folders })
}

pub fn contents_of(file: Str) -> List<u8> {
  read_file_bytes(file) else panic("the store has this file")
}

// Commands whose answers, between them, show what's in the store.
pub fn state_queries() -> List<Text> {
  ["db list", "db show hill -r 1", "db show hill -r 2", "db show hill", "db show dale", "db check"]
}
