import ./events
import ./samples { parade, retreat }

fn believing(believed: Account) -> Finding { Finding { believed, witnesses: [], rejections: [] } }

expect marks(retreat, [believing(parade)]) == [:right, :wrong, :wrong, :unknown]
expect marks(retreat, []) == [:unknown, :unknown, :unknown, :unknown]

test "the epithet follows what she came to believe" {
  truths = events.draw(1).map(event => event.truth)
  honest = write(truths, truths.map(truth => believing(truth)), :retired)
  expect honest.contains("40 right, 0 wrong and 0 missing") and honest.contains("OF HISTORY")

  lies = truths.map(truth => believing(Account { ..truth, doer: :oum, count: 1 }))
  expect write(truths, lies, :retired).contains("Scribe to Five Kings, and FATHER OF LIES")
  expect write(truths, [], :dismissed_early).contains("Goatherd, and THE GREAT SILENCE")
}

test epithet {
  32, 8, 0  => :historian
  31, 9, 0  => :muddler
  24, 16, 0 => :liar
  25, 15, 0 => :muddler
  4, 16, 20 => :liar
  5, 15, 20 => :eraser
  21, 0, 19 => :muddler
}

expect write([retreat], [believing(parade)], :retired).contains("1 right, 2 wrong and 1 missing")
