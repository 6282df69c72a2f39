// Why a command may not succeed, and the exit code for each reason.
part of command

table Status  | exit_code: u8 {
  refused     | 1
  failed      | 2
  damaged     | 3
  unconfirmed | 4
  output_lost | 5
  short       | 6
}

type NotFound = path(Text) | revision(path: Text, revision: Int, latest: Size)

NotFound is Shown {
  fn text(self) -> LogLine {
    match self {
      :path(path) => "there's no path called {path}"
      :revision(path, revision, latest) =>
        "there's no revision {revision} of {path}, whose latest is {latest}"
    }
  }
}

type BeyondSurvey { first: Int, last: Int }

type CheckFailed { bad_count: Int, total: Size, found_damage: Bool }

fn report(status: Status, message: LogLine) -> u8 {
  io.report(status.exit_code, "profiles: {message}")
}

fn status_of(e: StoreError) -> Status {
  match e {
    :no_store | :bad_copy | :catalog_unavailable(_) | :catalog_unwritten(_) => :failed
    :catalog_unfinished | :catalog_unsynced => :failed
    :damaged_catalog(_) | :no_catalog | :lost_entries => :damaged
    :missing_samples(_) | :damaged_samples(_, _) => :damaged
    :unconfirmed | :no_receipt(_, _) => :unconfirmed
  }
}
