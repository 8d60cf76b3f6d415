import cli

// Cools 64 samples of a two-ingredient crystal, and reports how much they clump.
data Options {}

Options is cli.Cli

fn main() -> u8 {
  _ = cli.read<Options>("alloys") catch e { return cli.report(e) }
  0
}
