// Sets the historian's book beside what really happened, which only the player can do.
import ./accounts { Account, Part }
import ./historian { Finding }
import ./pages
import ./prose

table Mark | label: Str {
  right    | "true"
  wrong    | "FALSE"
  unknown  | "-"
}

// How the scribe's service ended. An early dismissal is one before the last event reached the desk.
pub table Career  | title: Str {
  retired         | "Scribe to Five Kings"
  dismissed_late  | "Goatherd"
  dismissed_early | "Goatherd"
}

table Epithet | title: Str {
  historian   | "FATHER OF HISTORY"
  liar        | "FATHER OF LIES"
  eraser      | "THE GREAT SILENCE"
  muddler     | "FRIEND TO FOOTNOTES"
}

// Out of a game's forty facts.
table epithet(right: Int, wrong: Int, unknown: Int) -> Epithet {
  32..=40 | _       | _       => :historian
  _       | 16..=40 | _       => :liar
  _       | _       | 20..=40 => :eraser
  _       | _       | _       => :muddler
}

table comment(earned: Epithet, wrong: Int, career: Career) -> Str {
  :historian | _ | _                => "You served liars, and the truth got through all the same."
  :liar      | _ | _                => "Children will be examined on things that you made up."
  :eraser    | _ | :dismissed_early => "Scholars call it a dark age. You were away, counting goats."
  :eraser    | _ | _                => "Scholars call it a dark age. It was only you."
  :muddler   | 0 | _                => "All true as far as it goes, it will keep professors in work."
  :muddler   | _ | _                => "Partly true and partly not, it will keep professors in work."
}

// One for each part, in order.
fn marks(truth: Account, findings: [Finding]) -> List<Mark> {
  finding = findings.first_where(finding => finding.believed.story == truth.story)
  believed = finding?.believed else truth.blank()
  Part.all.map(part => match believed.says(part) {
    none => Mark.unknown
    some(statement) => if truth.says(part) == statement { Mark.right } else { Mark.wrong }
  })
}

pub fn write(truths: [Account], findings: [Finding], career: Career) -> Text {
  var lines: List<Text> = [pages.banner("WHAT ONLY YOU KNOW"), ""]
  lines.push(row("What she believes of", Part.all.map(part => part.name)))
  var all = List<Mark>()
  for truth in truths {
    marked = marks(truth, findings)
    lines.push(row(truth.story.title(), marked.map(mark => mark.label)))
    all.extend(marked)
  }

  right = all.count(mark => mark == :right)
  wrong = all.count(mark => mark == :wrong)
  unknown = all.size - right - wrong
  earned = epithet(right, wrong, unknown)
  ending = "You were {career.title}, and {earned.title}. {comment(earned, wrong, career)}"
  lines.push("\nOf {all.size} facts, she has {right} right, {wrong} wrong and {unknown} missing.")
  lines.push("\n{prose.wrapped(ending)}")
  lines.join("\n")
}

fn row(title: Str, cells: [Str]) -> Text {
  "  {title.pad_end(34)}{cells.map(cell => cell.pad_end(9)).join("")}".trim_end()
}
