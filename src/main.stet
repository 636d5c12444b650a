// The command line of `wear`.
import cli
import io
import ./profile

// Ages a test folder toward a profile, and checks that every byte survives.
type Command =
  | sample  // print a profile to start from

Command is cli.Cli

fn main() -> u8 {
  command = cli.read<Command>("wear") catch e { return cli.report(e) }
  match command {
    :sample => io.write_stdout(profile.sample)
  }

  0
}
