// What the traveler is looking for, and how each hotel measures up to it.
import json { Json }
import storage
import ./collection
import ./notebook
import ./rules/ballots { ReadHotel }
import ./rules/collections
import ./rules/corrections { Corrections }
import ./rules/evidence { Assessment }
import ./rules/guestbooks
import ./rules/hotels { Hotel, Review }
import ./rules/phrases { Index }
import ./rules/shortlist { Group, Order }
import ./rules/standards { Adjustment, Standard }
import ./rules/topics { Topic }
import ./rules/town

pub table HotelSet | label: Str {
  town             | town.name
  mine             | "My hotels"
}

pub HotelSet is Json

data Wishes {
  ticked: List<Topic> = [:noise],
  standard: Standard = Standard {},
  order: Order = :evidence,
  chosen_set: HotelSet = :town,
}

Wishes is Json

live wishes = storage.slot("wishes", Wishes {})

pub live is_unreadable = @wishes.is_unreadable
pub live is_blank = @wishes.value == Wishes {}
pub live ticked = Topic.all.filter(topic => @wishes.value.ticked.has(topic))
pub live standard = @wishes.value.standard
pub live order = @wishes.value.order
pub live chosen_set = @wishes.value.chosen_set

pub live index = Index(notebook.phrase_list)
live read_town = town.all.map(hotel => ReadHotel(hotel, @index))
live read_mine = collection.hotels.map(hotel => ReadHotel(hotel, @index))
live assessed_town = @read_town.map(hotel => evidence.assess(hotel, notebook.corrected, @standard))

live assessed_mine =
  @read_mine.map(hotel => evidence.assess(hotel, collection.corrected, @standard))

pub live hotels = if @chosen_set == :town { @assessed_town } else { @assessed_mine }

// An id says which set it's from, so a link or a correction works whichever set is chosen.
fn set_of_hotel(id: Str) -> HotelSet {
  if collections.number_of(id) is none { :town } else { :mine }
}

pub fn set_of_review(id: Int) -> HotelSet {
  if guestbooks.is_pasted(id) { :mine } else { :town }
}

// All the hotels of the set that this one is in.
pub fn hotels_beside(id: Str) -> List<Hotel> {
  if set_of_hotel(id) == :town { town.all } else { collection.hotels }
}

// All the corrections of the set that this review is in.
pub fn corrections_beside(review_id: Int) -> Corrections {
  if set_of_review(review_id) == :town { notebook.corrected } else { collection.corrected }
}

// This and the two below each pick their own list, since a helper that returned one would copy it.
pub fn read_hotel(id: Str) -> ReadHotel? {
  among = if set_of_hotel(id) == :town { @read_town } else { @read_mine }
  among.first_where(it => it.hotel.id == id)
}

pub fn assessment(id: Str) -> Assessment? {
  among = if set_of_hotel(id) == :town { @assessed_town } else { @assessed_mine }
  among.first_where(it => it.hotel.id == id)
}

// A review as it is now, and the hotel that has it.
pub data FoundReview { review: Review, hotel_id: Text, hotel_name: Text }

pub fn find_review(id: Int) -> FoundReview? {
  among = if set_of_review(id) == :town { town.all } else { collection.hotels }
  for hotel in among {
    if hotel.reviews.first_where(it => it.id == id) is some(review) {
      return FoundReview { review, hotel_id: hotel.id, hotel_name: hotel.name }
    }
  }

  none
}

pub fn members(group: Group) -> List<Assessment> {
  shortlist.members(@hotels, @ticked, group, @order)
}

pub fn tick(topic: Topic, is_ticked: Bool) {
  @wishes.change(it => {
    it.ticked.retain(other => other != topic)
    if is_ticked { it.ticked.push(topic) }
  })
}

pub fn set_order(chosen: Order) { @wishes.change(it => it.order = chosen) }

pub fn choose_set(chosen: HotelSet) { @wishes.change(it => it.chosen_set = chosen) }

pub fn adjust_standard(change: Adjustment) { @wishes.change(it => it.standard.adjust(change)) }
