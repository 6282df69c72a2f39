// profiles STORE COMMAND
must only panic explicitly

import cli
import command
import io
import storage
import command/arguments { Arguments }

// Only an import changes a file, and its own claims say which.
claim never uses files except [files.read, io.lock, io.sync, storage.add_revision]

fn main() -> u8 {
  claim before command.run(folder, asked) {
    any cli.read<Arguments>(_, _, _, _, _) returned given {
      folder == given.folder() and asked == given.command
    }
  }

  claim command.run called or cli.read failed _
  claim every command.run returned exit_code { result == exit_code }
  claim never uses Stdout except [command.run, cli.read, cli.report]

  given = cli.read<Arguments>("profiles") catch e { return cli.report(e) }
  command.run(given.folder(), given.command)
}
