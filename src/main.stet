import cli
import io
import ./session

// Scribe to Five Kings: a game of royal inscriptions. Type `help` while you play.
data Options {
  seed: Int?,  // play game number N, and not a random one
}

Options is cli.Cli { seed as "--seed N" }

fn main() -> u8 {
  options = cli.read<Options>("scribe") catch e { return cli.report(e) }
  session.play(options.seed else Random.below(1_000_000)) catch e {
    return io.report(1, "scribe: {e}")
  }

  0
}
