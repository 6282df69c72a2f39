// The command line. The comments on these types are its help.
pub module

import clearance { Need }
import cli
import simplify { Tolerance }
import clearance/line { Positive }
import formats/catalog { PathName }

// Keeps revisions of surveyed terrain profiles, and simplifies them without going below the ground.
pub data Arguments {
  store: cli.File,  // the store's folder
  command: Command,
}

// The store's folder. A Path that ends in /. becomes invalid when a slash is added to it, so this
// spells db/., db/./. and db//. as db.
pub fn Arguments.folder(self) -> Path {
  claim if not @store.text().ends_with("/.") { result == @store.path() }

  if not @store.text().ends_with("/.") { return @store.path() }

  names = @store.setting().split_settings("/")

  // The root and the working folder have no name to end with, so they end with a slash.
  last = names.find_last_where(name => name != "" and name != ".") else return "{@store.setting()}/"
  var folder = copy names[0]
  for name in names[1..=last] { folder = "{folder}/{name}" }
  "{folder}"
}

pub type Command =
  // store a CSV file, or - for standard input, as the path's next revision
  | add(path: PathName, file: cli.FileOrDash)
  | show(path: PathName, ShowOptions)              // print a revision as CSV
  | diff(path: PathName, before: Int, after: Int)  // list the changes between two revisions
  // check a line's clearance, given its supports in a CSV file, or - for standard input
  | clearance(path: PathName, file: cli.FileOrDash, ClearanceOptions)
  | list(path: PathName?)  // list the revisions of one path, or of all
  | check                  // read every revision, and report any damage

pub data ShowOptions {
  revision: Int?,         // which revision, if not the latest
  tolerance: Tolerance?,  // simplify it, staying at most this far above the ground
}

pub data ClearanceOptions {
  revision: Int?,    // which revision, if not the latest
  need: Need = 0,    // a place with less clearance than this is short
  radio: Positive?,  // check a radio link at this frequency
  earth: Positive?,  // the earth's effective radius for a radio link, if not 8495
  breaches: Bool,    // list each run of short places, and not each span
  since: Int?,       // also show each row's least clearance over this revision
} where earth is none or radio is not none, "--earth needs --radio"

pub Arguments is cli.Cli { store as "STORE", command as "COMMAND" }
pub Command is cli.Cli { add as "import" }

pub ShowOptions is cli.Cli {
  revision as "-r --revision N", tolerance as "-t --tolerance CM"
}

pub ClearanceOptions is cli.Cli {
  revision as "-r --revision N",
  need as "--need CM",
  radio as "--radio MHZ",
  earth as "--earth KM",
  since as "--since N"
}
