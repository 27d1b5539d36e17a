// The words for what happens at court. Each function returns one paragraph.
import ./events { Event }
import ./pages
import ./tablets { Tablet }

// What the scribe should know before carving: who else saw it, and where a copy will go.
pub fn risks(event: Event) -> Text {
  witness = match event.witness {
    :nobody => "Nobody else who can write was there."
    :clerk => "A clerk has a receipt with the true name and number on it."
    :foreigner(city) => "A visitor from {city.title} saw it, and will make the worst of it at home."
  }

  city = event.copy_for else return "{witness} Your tablet will stay in the palace."
  "{witness} A copy of your tablet will go to {city.title}."
}

pub fn carving(carved: [Tablet]) -> Text {
  if carved.is_empty() { return "You carve nothing. It was a quiet year." }
  carved
    .map(tablet => match tablet.place {
      :abroad(city) => "Its copy, tablet {tablet.number}, leaves for {city.title} on a donkey."
      else => "Tablet {tablet.number} is set up {pages.place_name(tablet.place)}."
    })
    .join(" ")
}
