// What the traveler is looking for, and how each hotel measures up to it.
import json { Json }
import storage
import ./notebook
import ./rules/ballots { ReadHotel }
import ./rules/evidence { Assessment }
import ./rules/phrases { Index }
import ./rules/shortlist { Group, Order }
import ./rules/standards { Adjustment, Standard }
import ./rules/topics { Topic }
import ./rules/town

data Wishes {
  ticked: List<Topic> = [:noise],
  standard: Standard = Standard {},
  order: Order = :evidence,
}

Wishes is Json

live wishes = storage.slot("wishes", Wishes {})

pub live is_unreadable = @wishes.is_unreadable
pub live is_blank = @wishes.value == Wishes {}
pub live ticked = Topic.all.filter(topic => @wishes.value.ticked.has(topic))
pub live standard = @wishes.value.standard
pub live order = @wishes.value.order

pub live index = Index(notebook.phrase_list)
pub live read_hotels = town.all.map(hotel => ReadHotel(hotel, @index))
pub live hotels = @read_hotels.map(hotel => evidence.assess(hotel, notebook.corrected, @standard))

pub fn members(group: Group) -> List<Assessment> {
  shortlist.members(@hotels, @ticked, group, @order)
}

pub fn tick(topic: Topic, is_ticked: Bool) {
  @wishes.change(it => {
    it.ticked.retain(other => other != topic)
    if is_ticked { it.ticked.push(topic) }
  })
}

pub fn set_order(chosen: Order) { @wishes.change(it => it.order = chosen) }

pub fn adjust_standard(change: Adjustment) { @wishes.change(it => it.standard.adjust(change)) }
