import ./listings { Form }
import ./town

fn listing(name: Str, price: Str = "100") -> Listing { Form { name, price }.listing() }

// The hotels have the numbers 1, 2 and so on.
fn with_hotels(called: [Text]) -> Collection {
  var mine = Collection()
  for name in called { _ = mine.apply(:add_hotel(listing(name))) }
  mine
}

fn described(mine: Collection) -> List<Text> {
  mine.all().map(hotel => "{hotel.id} {hotel.name} {hotel.price}")
}

test "hotels keep their order and their ids as others are edited and deleted" {
  var mine = with_hotels(["Abbey", "Bell", "Crown"])
  _ = mine.apply(:edit_hotel(2, listing("BELL", price: "80")))
  _ = mine.apply(:delete_hotel(1))
  _ = mine.apply(:add_hotel(listing("Abbey")))
  expect described(mine) == ["my-2 BELL 80", "my-3 Crown 100", "my-4 Abbey 100"]
  expect mine.all().map(hotel => number_of(hotel.id)) == [2, 3, 4]
  expect town.all.all(hotel => number_of(hotel.id) is none)
}

test "no two hotels have the same name" {
  var mine = with_hotels(["Harbor View", "Bell"])
  expect mine.apply(:add_hotel(listing("harbor  view"))) fails Refusal.name_taken
  expect mine.apply(:edit_hotel(2, listing("HarborView"))) fails Refusal.name_taken
}

test "a 21st hotel is refused, but the 20 can be edited" {
  var mine = with_hotels(List.filled_by(20, at => "Inn {at}"))
  expect mine.apply(:add_hotel(listing("Bell"))) fails Refusal.too_many_hotels
  expect mine.apply(:edit_hotel(20, listing("Bell"))) succeeds
}

test "a hotel that was undone can't be taken for the next one" {
  var mine = Collection()
  step = mine.apply(:add_hotel(listing("Abbey")))
  expect mine.undo(step)
  _ = mine.apply(:add_hotel(listing("Bell")))
  expect mine.apply(:edit_hotel(1, listing("Abbey"))) fails Refusal.gone
  expect mine.apply(:delete_hotel(1)) fails Refusal.gone
  expect not mine.undo(step) and described(mine) == ["my-2 Bell 100"]
}
