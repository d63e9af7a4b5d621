// Small hotels for the tests of the rules.
import time { Date }
import ./ballots { ReadHotel }
import ./hotels { Hotel, Renovation, Review }
import ./phrases { Index }
import ./starter_phrases

// As a constant, this is built once, and not for each generated input.
pub const starter_index = Index(starter_phrases.list)

pub fn june(day: Int) -> Date { Date.of(2026, 6, day) else panic("June has no such day") }

// The reviews have the ids 1, 2 and so on, and were written on those days of June.
pub fn hotel(
  texts: [Text],
  renovation: Renovation? = none,
  name: Str = "Inn",
  price: Int = 100,
) -> ReadHotel {
  reviews = List.filled_by(texts.size, at => Review {
    id: at + 1,
    guest: "Ann",
    date: june(at + 1),
    text: texts[at],
  })

  ReadHotel(
    Hotel { id: name, name, area: "", price, brochure: "", renovation, reviews },
    starter_index,
  )
}

pub fn new_windows(day: Int) -> Renovation {
  Renovation { finished: june(day), work: "New windows", topics: [:noise] }
}
