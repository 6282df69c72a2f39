// Carries out a command, prints what it has to say, and chooses the exit code.
pub module

part rules, failures

import clearance
import geometry { Profile }
import io
import simplify { simplify }
import storage { Store, StoreError }
import clearance/line { Radio }
import formats/catalog { Entry, PathName }
import formats/catalog_csv
import formats/changes_csv
import formats/clearance_csv
import formats/csv_input
import formats/line_csv
import formats/profile_csv
import geometry/changes
import ./arguments { ClearanceOptions, Command, ShowOptions }

const usual_earth_radius_km = 8495

// What a command has to print, and whether it found a place with too little clearance.
data Answer { output: Text, is_short: Bool = false }

pub fn run(folder: Path, command: Command) -> u8 {
  claim if result == 0 and command is :show(path, options) {
    any storage.open(opened) returned store {
      opened == folder and io.printed() is some(output) and is_shown(output, store, path, options)
    }
  }

  claim if result == 0 and command is :diff(path, first, second) {
    any storage.open(opened) returned store {
      opened == folder
        and io.printed() is some(output)
        and is_diff(output, store, path, first, second)
    }
  }

  claim if (result == 0 or result == 6) and command is :clearance(path, _, options) {
    any storage.open(opened) returned store {
      opened == folder
        and io.printed() is some(output)
        and is_measured(output, result == 6, store, path, options)
    }
  }

  // `check` only passes a store if every revision of it was loaded.
  claim if result == 0 and command is :check {
    Store.load never failed and any storage.open(opened) returned store {
      opened == folder and every entry in store.catalog.entries() { Store.load(_, entry) called }
    }
  }

  // Only `import` adds a revision, and it adds the survey that it parsed to the path that was
  // given.
  claim before storage.add_revision(into, name, survey) {
    command is :add(path, _)
      and into == folder
      and name == path
      and any profile_csv.parse returned parsed { parsed.points == survey.points }
  }

  claim storage.add_revision.calls.size <= 1
  claim if result == 0 and command is :add(_, _) { storage.add_revision returned _ }

  // A command that's refused, or finds damage, prints nothing that could be taken for an answer.
  claim result == 0
    or result == Status.output_lost.exit_code
    or (result == Status.short.exit_code and command is :clearance(_, _, _))
    or io.printed() == "".bytes

  answer = answer_to(folder, command) catch failure {
    return match failure {
      NotFound(e) => report(:refused, "{e}")
      csv_input.ParseError(e) => report(:refused, "{e}")
      BeyondSurvey(e) =>
        report(:refused, "the line goes beyond the survey, which runs from {e.first} to {e.last}")
      StoreError(e) => report(status_of(e), "{e}")
      CheckFailed(e) => report(
        if e.found_damage { :damaged } else { :failed },
        "{e.bad_count} of {e.total} revisions failed the check",
      )
      io.Error(e) => report(:failed, "{e}")
    }
  }

  io.with_stdout(print => print(answer.output)) catch e {
    return report(:output_lost, "the command finished, but its output was lost: {e}")
  }

  if answer.is_short { Status.short.exit_code } else { 0 }
}

fn answer_to(folder: Path, command: Command) -> Answer {
  claim if succeeds and command is :clearance(path, _, options) {
    any storage.open(opened) returned store {
      opened == folder and is_measured(result.output.bytes, result.is_short, store, path, options)
    }
  }

  output = match command {
    :add(path, file) => add(folder, path, file.path())
    :show(path, options) => show(storage.open(folder), path, options)
    :diff(path, before, after) => diff(storage.open(folder), path, before, after)
    :clearance(path, file, options) =>
      return measure_clearance(storage.open(folder), path, file.path(), options)
    :list(path) => list(storage.open(folder), path)
    :check => check(storage.open(folder))
  }

  Answer { output }
}

fn add(folder: Path, path: PathName, file: Path?) -> Text {
  survey = profile_csv.parse(io.reader_or_stdin(file).read_all())
  entry = storage.add_revision(folder, path, survey)
  "stored revision {entry.revision} of {path}: {entry.sample_count.with_noun("sample", "samples")}\n"
}

fn show(store: Store, path: PathName, options: ShowOptions) -> Text {
  claim if succeeds { is_shown(result.bytes, store, path, options) }
  claim fails == (find failed _ or Store.load failed _)

  survey = store.load(find(store, path, options.revision))
  tolerance = options.tolerance else return profile_csv.render(survey)
  profile_csv.render(simplify(survey, tolerance))
}

fn diff(store: Store, path: PathName, before: Int, after: Int) -> Text {
  claim if succeeds { is_diff(result.bytes, store, path, before, after) }
  claim fails == (find failed _ or Store.load failed _)

  changes_csv.render(store.load(find(store, path, before)), store.load(find(store, path, after)))
}

fn measure_clearance(
  store: Store,
  path: PathName,
  file: Path?,
  options: ClearanceOptions,
) -> Answer {
  claim if succeeds {
    is_measured(result.output.bytes, result.is_short, store, path, options)
  }

  ground = store.load(find(store, path, options.revision))
  earlier = options.since.map(revision => store.load(find(store, path, revision)))
  spans = line_csv.parse(io.reader_or_stdin(file).read_all())
  if not clearance.covers(ground, spans) {
    fail BeyondSurvey { first: ground.first().distance, last: ground.last().distance }
  }

  rows = clearance.rows_for(spans, ground, earlier, query_of(options))
  Answer {
    output: clearance_csv.render(rows, options.since is not none),
    is_short: rows.any(row => row.is_short),
  }
}

fn query_of(options: ClearanceOptions) -> clearance.Query {
  clearance.Query { radio: radio_of(options), need: options.need, lists_breaches: options.breaches }
}

fn radio_of(options: ClearanceOptions) -> Radio? {
  Radio { megahertz: try options.radio, earth_radius_km: options.earth else usual_earth_radius_km }
}

// With no revision, this finds the latest.
fn find(store: Store, path: PathName, revision: Int?) -> Entry {
  claim match store.catalog.find(path, revision else store.catalog.revision_count(path)) {
    some(entry) => succeeds and result == entry
    none => fails NotFound
  }

  latest = store.catalog.revision_count(path)
  if latest == 0 { fail NotFound.path(path) }
  wanted = revision else latest
  store.catalog.find(path, wanted) else fail NotFound.revision(path, wanted, latest)
}

fn list(store: Store, path: PathName?) -> Text {
  entries = match path {
    some(name) => store.catalog.revisions.get(name) else fail NotFound.path(name)
    none => store.catalog.entries()
  }

  catalog_csv.render(entries)
}

// Opening the store has checked its catalog. This goes on past a bad revision, to name them all.
fn check(store: Store) -> Text {
  claim fails == Store.load failed _
  claim every entry in store.catalog.entries() { Store.load(_, entry) called }

  entries = store.catalog.entries()
  var bad_count = 0, found_damage = false
  for entry in entries {
    _ = store.load(entry) catch failure {
      bad_count += 1
      match failure {
        StoreError(e) => {
          found_damage = true
          Log.line("profiles: {e}")
        }
        io.Error(e) =>
          Log.line("profiles: couldn't read revision {entry.revision} of {entry.path}: {e}")
      }
    }
  }

  if bad_count > 0 {
    fail CheckFailed { bad_count, total: entries.size, found_damage }
  }

  paths = store.catalog.revisions.size.with_noun("path", "paths")
  "ok: {entries.size.with_noun("revision", "revisions")} of {paths}\n"
}
