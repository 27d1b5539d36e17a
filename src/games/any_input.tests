// What has to hold whatever is typed, in or out of its place.
import server/scenarios { run_command }
import ../main { with_game }

table Move | typed: Str {
  carve    | "carve"
  flatter  | "omit mishap; credit oum; carve"
  reverse  | "reverse"
  inflate  | "inflate 999,999"
  omit     | "omit name"
  blank    | "omit all"
  blame    | "blame nintu"
  truth    | "truth"
  undo     | "undo"
  bury     | "bury"
  smuggle  | "smuggle qarn"
  strike   | "strike ashmu"
  obey     | "obey"
  refuse   | "refuse"
  smash    | "smash"
  deny     | "deny"
  plead    | "plead"
  confess  | "confess"
  browse   | "tablets; people; help; look; read 2; read 4; read 7"
}

// The first three reigns of a game that the scribe survives.
const long_service = [
  "reverse; inflate 1000; carve; credit ashmu; inflate 10000; carve",
  "deny; obey; reverse; inflate; carve; reverse; inflate 1000; carve",
  "obey; obey; reverse; inflate; carve; reverse; inflate 1000; carve",
]

type Reigns = Int where 1 <= it <= 3

test "whatever is typed, lines fit the page and the copy in Qarn reads the same" (
  reigns: Reigns,
  moves: List<Move>,
) with scenarios {
  // `truth` ends a game that has reached the historian, so the copy is read after every move.
  typed = long_service[..reigns].join("; ")
    + "; read 3"
    + moves.map(move => "; {move.typed}; read 3").join("")
  with_game(() => {
    run = run_command("--seed 1", input: typed.replace("; ", "\n"))
    expect run.exit_code == 0 and run.stderr == ""
    expect run.stdout.lines().all(line => line.size < 80)
    readings = run.stdout.split_text("Tablet 3, in Qarn").list()[1..].map(rest => rest.cut('[').0)
    expect readings.size > 0 and readings.all(reading => reading == readings[0])
  })
}
