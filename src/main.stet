import cli

// Keeps a dictionary whose editors share their unfinished entries.
data Options {}

Options is cli.Cli

fn main() -> u8 {
  _ = cli.read<Options>("pirwa") catch e { return cli.report(e) }
  0
}
