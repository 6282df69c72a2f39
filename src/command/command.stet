// Carries out a command, prints what it has to say, and chooses the exit code.
pub module

import clearance
import geometry { Profile }
import io
import simplify { simplify }
import storage { Store, StoreError }
import clearance/line { Radio }
import formats/catalog { Entry, PathName }
import formats/catalog_csv
import formats/changes_csv
import formats/clearance_csv
import formats/csv_input
import formats/line_csv
import formats/profile_csv
import geometry/changes
import ./arguments { Clearance, Command, Show }

const usual_earth_radius_km = 8495

table Status  | exit_code: u8 {
  refused     | 1
  failed      | 2
  damaged     | 3
  unconfirmed | 4
  output_lost | 5
  short       | 6
}

// What a command has to print, and whether it found a place with too little clearance.
data Answer { output: Text, is_short: Bool = false }

type NotFound = path(Text) | revision(path: Text, revision: Int, latest: Size)

NotFound is Shown {
  fn text(self) -> LogLine {
    match self {
      :path(path) => "there's no path called {path}"
      :revision(path, revision, latest) =>
        "there's no revision {revision} of {path}, whose latest is {latest}"
    }
  }
}

type BeyondSurvey { first: Int, last: Int }

type CheckFailed { bad_count: Int, total: Size, found_damage: Bool }

// Whether `survey` was loaded as this revision of the path, or as its latest if there's no number.
spec fn was_loaded(survey: Profile, store: Store, path: PathName, revision: Int?) -> Bool {
  any Store.load(source, entry) returned loaded {
    identical(source, store)
      and store.catalog.find(path, revision else store.catalog.revision_count(path)) == entry
      and loaded.points == survey.points
  }
}

// Whether `output` is the revision that `show` was asked for, raw or at the tolerance that was
// given.
spec fn is_shown(output: [u8], store: Store, path: PathName, options: Show) -> Bool {
  any Store.load returned survey {
    was_loaded(survey, store, path, options.revision) and match options.tolerance {
      none => output == profile_csv.spelling(survey.points)
      some(tolerance) => output == profile_csv.spelling(simplify(survey, tolerance).points)
    }
  }
}

// Whether `output` lists the changes from the first of these revisions to the second.
spec fn is_diff(output: [u8], store: Store, path: PathName, first: Int, second: Int) -> Bool {
  any Store.load returned before {
    was_loaded(before, store, path, first)
      and any Store.load returned after {
        was_loaded(after, store, path, second)
          and output == changes_csv.spelling(changes.between(before, after), before, after)
      }
  }
}

// Whether `output` has the rows for the line that was read, with the revisions and options that
// were given, and `is_short` says whether any place on that line is short.
spec fn is_checked(
  output: [u8],
  is_short: Bool,
  store: Store,
  path: PathName,
  options: Clearance,
) -> Bool {
  any clearance.rows_for(spans, ground, earlier, asked) returned rows {
    (any line_csv.parse returned parsed { parsed == spans })
      and was_loaded(ground, store, path, options.revision)
      and (if earlier is some(survey) {
        options.since is not none and was_loaded(survey, store, path, options.since)
      } else {
        options.since is none
      })
      and is_asked(asked, options)
      and output == clearance_csv.spelling(rows, options.since is not none)
      and is_short != every span in spans {
        clearance.is_clear_between(
          span, asked.radio, ground, span.start.distance, span.end.distance, options.need,
        )
      }
  }
}

spec fn is_asked(asked: clearance.Check, options: Clearance) -> Bool {
  asked.need == options.need
    and asked.lists_breaches == options.breaches
    and asked.radio?.megahertz == options.radio
    and if asked.radio is some(radio) { radio.earth_radius_km == (options.earth else 8495) }
}

pub fn run(folder: Path, command: Command) -> u8 {
  claim if result == 0 and command is :show(path, options) {
    any storage.open(opened) returned store {
      opened == folder and io.printed() is some(output) and is_shown(output, store, path, options)
    }
  }

  claim if result == 0 and command is :diff(path, first, second) {
    any storage.open(opened) returned store {
      opened == folder
        and io.printed() is some(output)
        and is_diff(output, store, path, first, second)
    }
  }

  claim if (result == 0 or result == 6) and command is :clearance(path, _, options) {
    any storage.open(opened) returned store {
      opened == folder
        and io.printed() is some(output)
        and is_checked(output, result == 6, store, path, options)
    }
  }

  // `check` only passes a store if every revision of it was loaded.
  claim if result == 0 and command is :check {
    Store.load never failed and any storage.open(opened) returned store {
      opened == folder and every entry in store.catalog.entries() { Store.load(_, entry) called }
    }
  }

  // Only `import` adds a revision, and it adds the survey that it parsed to the path that was
  // given.
  claim before storage.add_revision(into, name, survey) {
    command is :add(path, _)
      and into == folder
      and name == path
      and any profile_csv.parse returned parsed { parsed.points == survey.points }
  }

  claim storage.add_revision.calls.size <= 1
  claim if result == 0 and command is :add(_, _) { storage.add_revision returned _ }

  // A command that's refused, or finds damage, prints nothing that could be taken for an answer.
  claim result == 0
    or result == Status.output_lost.exit_code
    or (result == Status.short.exit_code and command is :clearance(_, _, _))
    or io.printed() == "".bytes

  answer = answer_to(folder, command) catch failure {
    return match failure {
      NotFound(e) => report(:refused, "{e}")
      csv_input.ParseError(e) => report(:refused, "{e}")
      BeyondSurvey(e) =>
        report(:refused, "the line goes beyond the survey, which runs from {e.first} to {e.last}")
      StoreError(e) => report(status_of(e), "{e}")
      CheckFailed(e) => report(
        if e.found_damage { :damaged } else { :failed },
        "{e.bad_count} of {e.total} revisions failed the check",
      )
      io.Error(e) => report(:failed, "{e}")
    }
  }

  io.with_stdout(print => print(answer.output)) catch e {
    return report(:output_lost, "the command finished, but its output was lost: {e}")
  }

  if answer.is_short { Status.short.exit_code } else { 0 }
}

fn report(status: Status, message: LogLine) -> u8 {
  io.report(status.exit_code, "profiles: {message}")
}

fn status_of(e: StoreError) -> Status {
  match e {
    :no_store | :bad_copy | :log_unavailable(_) | :log_refused(_) => :failed
    :log_unfinished | :log_stuck => :failed
    :damaged_log(_) | :no_catalog | :lost_entries => :damaged
    :missing_samples(_) | :damaged_samples(_, _) => :damaged
    :unconfirmed | :no_receipt(_, _) => :unconfirmed
  }
}

fn answer_to(folder: Path, command: Command) -> Answer {
  output = match command {
    :add(path, file) => add(folder, path, file.path())
    :show(path, options) => show(storage.open(folder), path, options)
    :diff(path, before, after) => diff(storage.open(folder), path, before, after)
    :clearance(path, file, options) =>
      return check_line(storage.open(folder), path, file.path(), options)
    :list(path) => list(storage.open(folder), path)
    :check => check(storage.open(folder))
  }

  Answer { output }
}

fn add(folder: Path, path: PathName, file: Path?) -> Text {
  survey = profile_csv.parse(io.reader_or_stdin(file).read_all())
  entry = storage.add_revision(folder, path, survey)
  "stored revision {entry.revision} of {path}: {entry.sample_count.with_noun("sample", "samples")}\n"
}

fn show(store: Store, path: PathName, options: Show) -> Text {
  claim if succeeds { is_shown(result.bytes, store, path, options) }
  claim fails == (find failed _ or Store.load failed _)

  survey = store.load(find(store, path, options.revision))
  tolerance = options.tolerance else return profile_csv.render(survey)
  profile_csv.render(simplify(survey, tolerance))
}

fn diff(store: Store, path: PathName, before: Int, after: Int) -> Text {
  claim if succeeds { is_diff(result.bytes, store, path, before, after) }
  claim fails == (find failed _ or Store.load failed _)

  changes_csv.render(store.load(find(store, path, before)), store.load(find(store, path, after)))
}

fn check_line(store: Store, path: PathName, file: Path?, options: Clearance) -> Answer {
  claim if succeeds {
    is_checked(result.output.bytes, result.is_short, store, path, options)
  }

  ground = store.load(find(store, path, options.revision))
  earlier = options.since.map(revision => store.load(find(store, path, revision)))
  spans = line_csv.parse(io.reader_or_stdin(file).read_all())
  if not clearance.covers(ground, spans) {
    fail BeyondSurvey { first: ground.first().distance, last: ground.last().distance }
  }

  rows = clearance.rows_for(spans, ground, earlier, check_of(options))
  Answer {
    output: clearance_csv.render(rows, options.since is not none),
    is_short: rows.any(row => row.is_short),
  }
}

fn check_of(options: Clearance) -> clearance.Check {
  clearance.Check { radio: radio_of(options), need: options.need, lists_breaches: options.breaches }
}

fn radio_of(options: Clearance) -> Radio? {
  Radio { megahertz: try options.radio, earth_radius_km: options.earth else usual_earth_radius_km }
}

// With no revision, this finds the latest.
fn find(store: Store, path: PathName, revision: Int?) -> Entry {
  claim match store.catalog.find(path, revision else store.catalog.revision_count(path)) {
    some(entry) => succeeds and result == entry
    none => fails NotFound
  }

  latest = store.catalog.revision_count(path)
  if latest == 0 { fail NotFound.path(path) }
  wanted = revision else latest
  store.catalog.find(path, wanted) else fail NotFound.revision(path, wanted, latest)
}

fn list(store: Store, path: PathName?) -> Text {
  entries = match path {
    some(name) => store.catalog.revisions.get(name) else fail NotFound.path(name)
    none => store.catalog.entries()
  }

  catalog_csv.render(entries)
}

// Opening the store has checked its catalog. This goes on past a bad revision, to name them all.
fn check(store: Store) -> Text {
  claim fails == Store.load failed _
  claim every entry in store.catalog.entries() { Store.load(_, entry) called }

  entries = store.catalog.entries()
  var bad_count = 0, found_damage = false
  for entry in entries {
    _ = store.load(entry) catch failure {
      bad_count += 1
      match failure {
        StoreError(e) => {
          found_damage = true
          Log.line("profiles: {e}")
        }
        io.Error(e) =>
          Log.line("profiles: couldn't read revision {entry.revision} of {entry.path}: {e}")
      }
    }
  }

  if bad_count > 0 {
    fail CheckFailed { bad_count, total: entries.size, found_damage }
  }

  paths = store.catalog.revisions.size.with_noun("path", "paths")
  "ok: {entries.size.with_noun("revision", "revisions")} of {paths}\n"
}
