// Sorts the hotels into those that are kept, those that are unknown, and those with complaints.
import json { Json }
import ./evidence { Assessment }
import ./topics { Topic }

pub type Group = kept | unknown | rejected

pub fn group_of(hotel: Assessment, ticked: [Topic]) -> Group {
  claim (result == :kept) == every topic in ticked { hotel.on(topic).standing == :praised }

  // A complaint is never hidden behind an unknown, and an unknown is never passed off as one.
  claim (result == :rejected) == any topic in ticked { hotel.on(topic).standing.has_complaints() }

  if ticked.any(topic => hotel.on(topic).standing.has_complaints()) { return :rejected }
  if ticked.any(topic => hotel.on(topic).standing == :unknown) { :unknown } else { :kept }
}

pub proof fn ticking_never_adds_a_hotel(hotel: Assessment, ticked: [Topic], more: [Topic]) {
  require every topic in ticked { more.has(topic) }
  claim if group_of(hotel, more) == :kept { group_of(hotel, ticked) == :kept }
}

pub table Order | label: Str {
  evidence      | "Strongest evidence"
  price         | "Lowest price"
}

pub Order is Json

pub fn members(
  hotels: [Assessment],
  ticked: [Topic],
  group: Group,
  order: Order,
) -> List<Assessment> {
  claim is_permutation(result, hotels.filter(hotel => group_of(hotel, ticked) == group))

  var found = hotels.filter(hotel => group_of(hotel, ticked) == group)
  found.sort_by(
    hotel => (if order == :evidence { -weakest(hotel, ticked) } else { 0 }, hotel.hotel.price)
  )
  found
}

// A hotel is only as good as its worst topic. With none ticked, they all tie.
fn weakest(hotel: Assessment, ticked: [Topic]) -> Int {
  ticked.map(topic => hotel.on(topic).tally.strength()).min() else 0
}

pub data Move { name: Text, from: Group, to: Group }

// A hotel that was added or deleted hasn't moved, and one that was renamed has its new name.
pub fn moves(before: [Assessment], after: [Assessment], ticked: [Topic]) -> List<Move> {
  // Each hotel that changed its group is reported once, with both of its groups, and no other is.
  claim result
    == after
      .filter(hotel => earlier_group(hotel, before, ticked) != group_of(hotel, ticked))
      .map(hotel => Move {
        name: hotel.hotel.name,
        from: earlier_group(hotel, before, ticked),
        to: group_of(hotel, ticked),
      })

  // The traveler is only told that nothing moved if nothing did.
  claim result.is_empty() == every hotel in after {
    earlier_group(hotel, before, ticked) == group_of(hotel, ticked)
  }

  var found = List<Move>()
  for hotel in after {
    earlier = before.first_where(it => it.hotel.id == hotel.hotel.id) else continue
    (from, to) = (group_of(earlier, ticked), group_of(hotel, ticked))
    if from != to { found.push(Move { name: hotel.hotel.name, from, to }) }
  }

  found
}

// A hotel that's new counts as having been where it is now.
spec fn earlier_group(hotel: Assessment, before: [Assessment], ticked: [Topic]) -> Group {
  group_of(before.first_where(it => it.hotel.id == hotel.hotel.id) else hotel, ticked)
}
