// The state of one game, and the moves that change it.
import ./accounts { Account }
import ./archive { Archive, keeps_what_left }
import ./events { Event }
import ./tablets { Colophon, Tablet }

pub type Court { pub readonly archive: Archive }
  claim every method { keeps_what_left(old @archive.tablets, @archive.tablets) }

pub fn Court.new() -> Court {
  var start = Archive.new()
  _ = start.add(:palace, :survey(events.survey))
  Court { archive: start }
}

// Carves the scribe's account of an event, and sends a copy abroad if one is due. Returns the
// tablets that this made, which are none if the account is blank.
pub fn Court.record(edit self, event: Event, account: Account) -> List<Tablet> {
  claim result.is_empty() == account.is_blank()
  claim every tablet in result { tablet.account() == account and @archive.tablets.has(tablet) }

  var carved = List<Tablet>()
  if not account.is_blank() {
    writing = tablets.inscription(account, Colophon { cut_under: event.king })
    carved.push(@archive.add(:palace, writing))
    if event.copy_for is some(city) { carved.push(@archive.add(:abroad(city), writing)) }
  }

  @file_testimony(event)
  carved
}

fn Court.file_testimony(edit self, event: Event) {
  if event.testimony() is some((place, report)) { _ = @archive.add(place, :report(report)) }
}
