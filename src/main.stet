import cli
import io
import ./court
import ./hearings
import ./historian
import ./orders
import ./session
import ./succession

// There's no way round the functions whose claims say who may read what.
claim never uses historian.study except [court.Court.history]
claim never uses succession.find_basis except [court.Court.crown]
claim never uses hearings.convene except [court.Court.crown]
claim never uses orders.issue except [court.Court.crown]

// Scribe to Five Kings: a game of royal inscriptions. Type `help` while you play.
data Options {
  seed: Int?,  // play game number N, and not a random one
}

Options is cli.Cli { seed as "--seed N" }

fn main() -> u8 {
  options = cli.read<Options>("scribe") catch e { return cli.report(e) }
  session.play(options.seed else Random.below(1_000_000)) catch e {
    return io.report(1, "scribe: {e}")
  }

  0
}
