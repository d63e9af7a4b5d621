import ./corrections { Spot }
import ./fixtures { june }
import ./hotels { Review }
import ./listings { Form }
import ./town

fn listing(name: Str, price: Str = "100") -> Listing { Form { name, price }.listing() }

// The hotels have the numbers 1, 2 and so on.
fn with_hotels(called: [Text]) -> Collection {
  var mine = Collection()
  for name in called { _ = mine.apply(:add_hotel(listing(name))) }
  mine
}

fn described(mine: Collection) -> List<Text> {
  mine.all().map(hotel => "{hotel.id} {hotel.name} {hotel.price}")
}

test "hotels keep their order and their ids as others are edited and deleted" {
  var mine = with_hotels(["Abbey", "Bell", "Crown"])
  _ = mine.apply(:edit_hotel(2, listing("BELL", price: "80")))
  _ = mine.apply(:delete_hotel(1))
  _ = mine.apply(:add_hotel(listing("Abbey")))
  expect described(mine) == ["my-2 BELL 80", "my-3 Crown 100", "my-4 Abbey 100"]
  expect mine.all().map(hotel => number_of(hotel.id)) == [2, 3, 4]
  expect town.all.all(hotel => number_of(hotel.id) is none)
}

test "no two hotels have the same name" {
  var mine = with_hotels(["Harbor View", "Bell"])
  expect mine.apply(:add_hotel(listing("harbor  view"))) fails Refusal.name_taken
  expect mine.apply(:edit_hotel(2, listing("HarborView"))) fails Refusal.name_taken
}

test "a 21st hotel is refused, but the 20 can be edited" {
  var mine = with_hotels(List.filled_by(20, at => "Inn {at}"))
  expect mine.apply(:add_hotel(listing("Bell"))) fails Refusal.too_many_hotels
  expect mine.apply(:edit_hotel(20, listing("Bell"))) succeeds
}

test "a hotel that was undone can't be taken for the next one" {
  var mine = Collection()
  step = mine.apply(:add_hotel(listing("Abbey")))
  expect mine.undo(step)
  _ = mine.apply(:add_hotel(listing("Bell")))
  expect mine.apply(:edit_hotel(1, listing("Abbey"))) fails Refusal.target_gone
  expect mine.apply(:delete_hotel(1)) fails Refusal.target_gone
  expect not mine.undo(step) and described(mine) == ["my-2 Bell 100"]
}

test "a paste is refused whole, at its first faulty line, whatever the fault" {
  var mine = with_hotels(["Abbey", "Bell"])
  _ = mine.apply(:paste(1, List.filled_by(999, at => "2026-01-01 {at}\nQuiet.").join("\n")))
  before = copy mine
  (zoe, sam, faulty) = ("2026-12-01 Zoe\nQuiet.\n", "2026-12-01 Sam\nLoud.\n", "2026-02-30 Al\n")
  expect mine.apply(:paste(2, zoe + faulty + sam)) fails Refusal.faulty_paste(3, :impossible_date)
  expect mine.apply(:paste(2, zoe + sam + faulty)) fails Refusal.too_many_reviews(3)
  expect mine.apply(:paste(3, zoe)) fails Refusal.target_gone
  expect mine == before
  expect mine.apply(:paste(2, zoe + zoe)).counts == Counts { added: 1, skipped: 1 }
}

// Ann and Bo reviewed Abbey on June 1 and 2, and then Cy reviewed Bell on June 1.
fn with_three_reviews() -> Collection {
  var mine = with_hotels(["Abbey", "Bell"])
  _ = mine.apply(:paste(1, "2026-06-01 Ann\nQuiet.\n2026-06-02 Bo\nLoud."))
  _ = mine.apply(:paste(2, "2026-06-01 Cy\nQuiet."))
  mine
}

fn reviews_of(mine: Collection, hotel: Int) -> List<Text> {
  listed(mine, hotel).map(it => "{it.date.day} {it.guest}: {it.text}")
}

test "reviews of one date stay in the order that they were first pasted, wherever they move" {
  var mine = with_three_reviews()
  for shown in listed(mine, 1) {
    _ = mine.apply(:edit_review(ReviewEdit { shown, hotel: 2, date: june(1) }))
  }

  expect reviews_of(mine, 1) == []
  expect reviews_of(mine, 2) == ["1 Ann: Quiet.", "1 Bo: Loud.", "1 Cy: Quiet."]
}

test "an edit can't take another review's hotel, date and guest, even with the same text" {
  var mine = with_three_reviews()
  ann = listed(mine, 1)[1]
  clash = each(
    ReviewEdit { shown: ann, date: june(2), guest: "B O" },
    ReviewEdit { shown: ann, hotel: 2, guest: "cy" },
  )
  expect mine.apply(:edit_review(clash)) fails Refusal.signature_taken
  expect mine == with_three_reviews()

  _ = mine.apply(:edit_review(ReviewEdit { shown: ann, guest: "ANN" }))
  expect reviews_of(mine, 1) == ["2 Bo: Loud.", "1 ANN: Quiet."]
}

test "an edit keeps what was done to its review since it was shown" {
  var mine = with_three_reviews()
  shown = listed(mine, 1)[0]
  _ = mine.apply(:edit_review(ReviewEdit { shown, hotel: 2, guest: "Bob" }))
  _ = mine.apply(:edit_review(ReviewEdit { shown, date: june(9) }))
  expect reviews_of(mine, 2) == ["9 Bob: Loud.", "1 Cy: Quiet."]
}

test "an edit is refused if its hotel or its review has gone, even if that was pasted again" {
  var mine = with_three_reviews()
  shown = listed(mine, 1)[0]
  _ = mine.apply(:delete_hotel(2))
  expect mine.apply(:edit_review(ReviewEdit { shown, hotel: 2 })) fails Refusal.destination_gone

  _ = mine.apply(:delete_review(shown.id))
  _ = mine.apply(:paste(1, "2026-06-02 Bo\nLoud."))
  expect mine.apply(:edit_review(ReviewEdit {
    shown,
    guest: "Bob",
  })) fails Refusal.edited_review_gone
}

test "an edit doesn't land on a review that took its id after what was saved was lost" {
  shown = listed(with_three_reviews(), 1)[1]
  var afresh = with_hotels(["Crown"])
  _ = afresh.apply(:paste(1, "2026-06-01 Di\nLumpy."))
  expect listed(afresh, 1)[0].id == shown.id
  expect afresh.apply(:edit_review(ReviewEdit {
    shown,
    guest: "Al",
  })) fails Refusal.edited_review_gone
}

// With so few of each, random moves often name the same review.
type Few = Int where 1 <= it <= 2
type Saying = quiet | loud
data Written { day: Few, guest: Few, is_shouted: Bool, first: Saying, second: Saying? }

type Move =
  | paste(hotel: Few, reviews: List<Written>)
  | correct(nth: u8, saying: Saying)
  | edit_review(nth: u8, hotel: Few, day: Few, guest: Few)
  | delete_review(nth: u8)
  | delete_hotel(hotel: Few)

// The model has no ids. Each review holds its own sentences and corrections.
data Plain { hotel: Int, day: Int, guest: Int, says: List<Saying>, corrected: List<Saying> }

fn sentence(saying: Saying) -> Text { "It was {saying.name}." }

fn sayings(it: Written) -> List<Saying> { [some(it.first), it.second].filter_map(one => one) }

fn typed(it: Written) -> Text {
  name = if it.is_shouted { "GUEST{it.guest}" } else { "Guest {it.guest}" }
  "2026-06-0{it.day} {name}\n{sayings(it).map(sentence).join(" ")}\n"
}

fn paste_plainly(edit model: List<Plain>, hotel: Int, reviews: [Written]) -> Counts {
  var counts = Counts {}
  for it in reviews {
    says = sayings(it)
    at = model.find_where(
      one => (one.hotel, one.day, one.guest) == (hotel, it.day, it.guest)
    ) else {
      model.push(Plain { hotel, day: it.day, guest: it.guest, says, corrected: [] })
      counts.added += 1
      continue
    }

    if model[at].says == says { counts.skipped += 1 } else { counts.replaced += 1 }
    model[at].says = says
    model[at].corrected.retain(saying => says.has(saying))
  }

  counts
}

fn listed(mine: Collection, hotel: Int) -> List<Review> {
  mine.all().first_where(it => it.id == "my-{hotel}")?.reviews else []
}

fn review_in(mine: Collection, plain: Plain) -> Review {
  listed(mine, plain.hotel)
      .first_where(it => it.date.day == plain.day and it.guest.ends_with("{plain.guest}"))
    else panic("the model has a review that the collection lacks")
}

fn spot_in(mine: Collection, plain: Plain, saying: Saying) -> Spot {
  Spot { review_id: review_in(mine, plain).id, sentence: sentence(saying), topic: :noise }
}

// Makes the move in the model, and gives the change that should do the same.
fn make(move: Move, edit model: List<Plain>, edit counts: Counts, mine: Collection) -> Change? {
  match move {
    :paste(hotel, reviews) => {
      if not mine.hotels.has(hotel) { return none }
      counts = paste_plainly(edit model, hotel, reviews)
      :paste(hotel, reviews.map(typed).join(""))
    }
    :correct(nth, saying) => {
      if model.is_empty() { return none }
      edit plain = model[nth % model.size]
      if not plain.says.has(saying) or plain.corrected.has(saying) { return none }
      plain.corrected.push(saying)
      spot = spot_in(mine, plain, saying)
      review = mine.guestbook.signature_of(spot.review_id) else panic("it was just found")
      :correct(review, [Correction { spot, stance: :mixed }])
    }
    :edit_review(nth, hotel, day, guest) => {
      if model.is_empty() { return none }
      at = nth % model.size
      shown = review_in(mine, model[at])
      change =
        Change.edit_review(ReviewEdit { shown, hotel, date: june(day), guest: "guest {guest}" })
      holder = model.find_where(it => (it.hotel, it.day, it.guest) == (hotel, day, guest))
      if not mine.hotels.has(hotel) or (holder else at) != at {
        var tried = copy mine
        expect tried.apply(change) fails
        return none
      }

      model[at] = Plain { ..model[at], hotel, day, guest }
      change
    }
    :delete_review(nth) => {
      if model.is_empty() { return none }
      :delete_review(review_in(mine, model.remove(nth % model.size)).id)
    }
    :delete_hotel(hotel) => {
      if not mine.hotels.has(hotel) { return none }
      model.retain(it => it.hotel != hotel)
      :delete_hotel(hotel)
    }
  }
}

test "the collection agrees with a plain list, through saves and Undo" (moves: List<(Move, Bool)>) {
  var mine = with_hotels(["Abbey", "Bell"]), model = List<Plain>()
  for (move, is_undone) in moves {
    var changed = copy model, counts = Counts {}
    step = mine.apply(make(move, edit changed, edit counts, mine) else continue)
    expect step.counts == counts
    mine = json.decode<Collection>(json.encode(mine))
    if is_undone { expect mine.undo(step) } else { model = changed }

    for hotel in 1..=2 {
      expected = model.filter(it => it.hotel == hotel).sorted_by(it => -it.day)
      expect listed(mine, hotel).map(it => it.text)
        == expected.map(it => it.says.map(sentence).join(" "))
      expect listed(mine, hotel).map(it => "{it.date.day} {names.key(it.guest)}")
        == expected.map(it => "{it.day} guest{it.guest}")
    }

    spots = model.flat_map(it => it.corrected.map(saying => spot_in(mine, it, saying)))
    expect Set.of(mine.guestbook.corrections.stances.keys()) == Set.of(spots)
  }
}
