import ./corrections { Spot }
import ./hotels { Review }
import ./listings { Form }
import ./town

fn listing(name: Str, price: Str = "100") -> Listing { Form { name, price }.listing() }

// The hotels have the numbers 1, 2 and so on.
fn with_hotels(called: [Text]) -> Collection {
  var mine = Collection()
  for name in called { _ = mine.apply(:add_hotel(listing(name))) }
  mine
}

fn described(mine: Collection) -> List<Text> {
  mine.all().map(hotel => "{hotel.id} {hotel.name} {hotel.price}")
}

test "hotels keep their order and their ids as others are edited and deleted" {
  var mine = with_hotels(["Abbey", "Bell", "Crown"])
  _ = mine.apply(:edit_hotel(2, listing("BELL", price: "80")))
  _ = mine.apply(:delete_hotel(1))
  _ = mine.apply(:add_hotel(listing("Abbey")))
  expect described(mine) == ["my-2 BELL 80", "my-3 Crown 100", "my-4 Abbey 100"]
  expect mine.all().map(hotel => number_of(hotel.id)) == [2, 3, 4]
  expect town.all.all(hotel => number_of(hotel.id) is none)
}

test "no two hotels have the same name" {
  var mine = with_hotels(["Harbor View", "Bell"])
  expect mine.apply(:add_hotel(listing("harbor  view"))) fails Refusal.name_taken
  expect mine.apply(:edit_hotel(2, listing("HarborView"))) fails Refusal.name_taken
}

test "a 21st hotel is refused, but the 20 can be edited" {
  var mine = with_hotels(List.filled_by(20, at => "Inn {at}"))
  expect mine.apply(:add_hotel(listing("Bell"))) fails Refusal.too_many_hotels
  expect mine.apply(:edit_hotel(20, listing("Bell"))) succeeds
}

test "a hotel that was undone can't be taken for the next one" {
  var mine = Collection()
  step = mine.apply(:add_hotel(listing("Abbey")))
  expect mine.undo(step)
  _ = mine.apply(:add_hotel(listing("Bell")))
  expect mine.apply(:edit_hotel(1, listing("Abbey"))) fails Refusal.gone
  expect mine.apply(:delete_hotel(1)) fails Refusal.gone
  expect not mine.undo(step) and described(mine) == ["my-2 Bell 100"]
}

test "a paste is refused whole, at its first faulty line, whatever the fault" {
  var mine = with_hotels(["Abbey", "Bell"])
  _ = mine.apply(:paste(1, List.filled_by(999, at => "2026-01-01 {at}\nQuiet.").join("\n")))
  before = copy mine
  (zoe, sam, faulty) = ("2026-12-01 Zoe\nQuiet.\n", "2026-12-01 Sam\nLoud.\n", "2026-02-30 Al\n")
  expect mine.apply(:paste(2, zoe + faulty + sam)) fails Refusal.faulty_paste(3, :impossible_date)
  expect mine.apply(:paste(2, zoe + sam + faulty)) fails Refusal.too_many_reviews(3)
  expect mine.apply(:paste(3, zoe)) fails Refusal.gone
  expect mine == before
  expect mine.apply(:paste(2, zoe + zoe)).counts == Counts { added: 1, skipped: 1 }
}

// With so few of each, random moves often name the same review.
type Few = Int where 1 <= it <= 2
type Saying = quiet | loud
data Written { day: Few, guest: Few, is_shouted: Bool, first: Saying, second: Saying? }

type Move =
  | paste(hotel: Few, reviews: List<Written>)
  | correct(nth: u8, saying: Saying)
  | delete_review(nth: u8)
  | delete_hotel(hotel: Few)

// The model has no ids. Each review holds its own sentences and corrections.
data Plain { hotel: Int, day: Int, guest: Int, says: List<Saying>, corrected: List<Saying> }

fn sentence(saying: Saying) -> Text { "It was {saying.name}." }

fn sayings(it: Written) -> List<Saying> { [some(it.first), it.second].filter_map(one => one) }

fn typed(it: Written) -> Text {
  name = if it.is_shouted { "GUEST{it.guest}" } else { "Guest {it.guest}" }
  "2026-06-0{it.day} {name}\n{sayings(it).map(sentence).join(" ")}\n"
}

fn paste_plainly(edit model: List<Plain>, hotel: Int, reviews: [Written]) -> Counts {
  var counts = Counts {}
  for it in reviews {
    says = sayings(it)
    at = model.find_where(
      one => (one.hotel, one.day, one.guest) == (hotel, it.day, it.guest)
    ) else {
      model.push(Plain { hotel, day: it.day, guest: it.guest, says, corrected: [] })
      counts.added += 1
      continue
    }

    if model[at].says == says { counts.skipped += 1 } else { counts.replaced += 1 }
    model[at].says = says
    model[at].corrected.retain(saying => says.has(saying))
  }

  counts
}

fn listed(mine: Collection, hotel: Int) -> List<Review> {
  mine.all().first_where(it => it.id == "my-{hotel}")?.reviews else []
}

fn spot_in(mine: Collection, plain: Plain, saying: Saying) -> Spot {
  review = listed(mine, plain.hotel)
      .first_where(it => it.date.day == plain.day and it.guest.ends_with("{plain.guest}"))
    else panic("the model has a review that the collection lacks")
  Spot { review_id: review.id, sentence: sentence(saying), topic: :noise }
}

// Makes the move in the model, and gives the change that should do the same.
fn make(move: Move, edit model: List<Plain>, edit counts: Counts, mine: Collection) -> Change? {
  match move {
    :paste(hotel, reviews) => {
      if not mine.hotels.has(hotel) { return none }
      counts = paste_plainly(edit model, hotel, reviews)
      :paste(hotel, reviews.map(typed).join(""))
    }
    :correct(nth, saying) => {
      if model.is_empty() { return none }
      edit plain = model[nth % model.size]
      if not plain.says.has(saying) or plain.corrected.has(saying) { return none }
      plain.corrected.push(saying)
      spot = spot_in(mine, plain, saying)
      review = mine.guestbook.signature_of(spot.review_id) else panic("it was just found")
      :correct(review, [Correction { spot, stance: :mixed }])
    }
    :delete_review(nth) => {
      if model.is_empty() { return none }
      :delete_review(spot_in(mine, model.remove(nth % model.size), :quiet).review_id)
    }
    :delete_hotel(hotel) => {
      if not mine.hotels.has(hotel) { return none }
      model.retain(it => it.hotel != hotel)
      :delete_hotel(hotel)
    }
  }
}

test "the collection agrees with a plain list, through saves and Undo" (moves: List<(Move, Bool)>) {
  var mine = with_hotels(["Abbey", "Bell"]), model = List<Plain>()
  for (move, is_undone) in moves {
    var changed = copy model, counts = Counts {}
    step = mine.apply(make(move, edit changed, edit counts, mine) else continue)
    expect step.counts == counts
    mine = json.decode<Collection>(json.encode(mine))
    if is_undone { expect mine.undo(step) } else { model = changed }

    for hotel in 1..=2 {
      expected = model.filter(it => it.hotel == hotel).sorted_by(it => -it.day)
      expect listed(mine, hotel).map(it => it.text)
        == expected.map(it => it.says.map(sentence).join(" "))
    }

    spots = model.flat_map(it => it.corrected.map(saying => spot_in(mine, it, saying)))
    expect Set.of(mine.guestbook.corrections.stances.keys()) == Set.of(spots)
  }
}
