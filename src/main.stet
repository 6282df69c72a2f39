// profiles STORE COMMAND
must only panic explicitly

import cli
import command
import command/arguments { Arguments }

fn main() -> u8 {
  given = cli.read<Arguments>("profiles") catch e { return cli.report(e) }
  command.run(given.store.path(), given.command)
}
