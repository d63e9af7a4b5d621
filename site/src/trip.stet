// What the traveler is looking for, and how each hotel measures up to it.
import json { Json }
import storage
import ./collection
import ./notebook
import ./rules/ballots { ReadHotel }
import ./rules/collections
import ./rules/evidence { Assessment }
import ./rules/guestbooks
import ./rules/hotels { Hotel, Review }
import ./rules/phrases { Index }
import ./rules/sentences { Sentence }
import ./rules/shortlist { Group, Order }
import ./rules/standards { Adjustment, Standard }
import ./rules/topics { Topic }
import ./rules/town

pub table HotelSet | label: Str {
  town             | town.name
  mine             | "My hotels"
}

pub HotelSet is Json

data Wishes {
  ticked: List<Topic> = [:noise],
  standard: Standard = Standard {},
  order: Order = :evidence,
  chosen_set: HotelSet = :town,
}

Wishes is Json

live wishes = storage.slot("wishes", Wishes {})

pub live is_unreadable = @wishes.is_unreadable
pub live is_blank = @wishes.value == Wishes {}
pub live ticked = Topic.all.filter(topic => @wishes.value.ticked.has(topic))
pub live standard = @wishes.value.standard
pub live order = @wishes.value.order
pub live chosen_set = @wishes.value.chosen_set

pub live index = Index(notebook.phrase_list)
live read_town = town.all.map(hotel => ReadHotel(hotel, @index))
live read_mine = collection.hotels.map(hotel => ReadHotel(hotel, @index))
live assessed_town = @read_town.map(hotel => evidence.assess(hotel, notebook.corrected, @standard))

live assessed_mine =
  @read_mine.map(hotel => evidence.assess(hotel, collection.corrected, @standard))

pub live hotels = if @chosen_set == :town { @assessed_town } else { @assessed_mine }

fn set_of(hotel_id: Str) -> HotelSet {
  if collections.number_of(hotel_id) is none { :town } else { :mine }
}

// All the hotels of the set that this one is in.
pub fn set_around(id: Str) -> List<Hotel> {
  if set_of(id) == :town { town.all } else { collection.hotels }
}

// These two look in either set, so that a link to a hotel works whichever is chosen.
pub fn read_hotel(id: Str) -> ReadHotel? {
  (if set_of(id) == :town { @read_town } else { @read_mine }).first_where(it => it.hotel.id == id)
}

pub fn assessment(id: Str) -> Assessment? {
  among = if set_of(id) == :town { @assessed_town } else { @assessed_mine }
  among.first_where(it => it.hotel.id == id)
}

// The hotel that has this review, if the review still has that sentence.
pub fn source_of(review: Review, sentence: Sentence) -> ReadHotel? {
  among = if guestbooks.is_pasted(review.id) { @read_mine } else { @read_town }
  among.first_where(hotel => hotel.reviews.any(it => {
    (it.review.id, it.review.date, it.review.guest) == (review.id, review.date, review.guest)
      and it.sentences.any(reading => reading.sentence == sentence)
  }))
}

pub fn members(group: Group) -> List<Assessment> {
  shortlist.members(@hotels, @ticked, group, @order)
}

pub fn tick(topic: Topic, is_ticked: Bool) {
  @wishes.change(it => {
    it.ticked.retain(other => other != topic)
    if is_ticked { it.ticked.push(topic) }
  })
}

pub fn set_order(chosen: Order) { @wishes.change(it => it.order = chosen) }

pub fn choose_set(chosen: HotelSet) { @wishes.change(it => it.chosen_set = chosen) }

pub fn adjust_standard(change: Adjustment) { @wishes.change(it => it.standard.adjust(change)) }
