import json { Json }
import time { Date }
import ./topics { Topic }

pub data Review { key id: Int, guest: Text, date: Date, text: Text }
pub Review is Json

// `topics` are those that the work could have changed. New windows say nothing about breakfast.
pub data Renovation { finished: Date, work: Text, topics: List<Topic> }
pub Renovation is Json

pub data Hotel {
  key id: Text,
  name: Text,
  area: Text,
  price: Int,
  brochure: Text,
  renovation: Renovation? = none,
  reviews: List<Review>,
}

pub Hotel is Json

pub fn Hotel.renovation_of(self, topic: Topic) -> Renovation? {
  if @renovation is some(renovation) and renovation.topics.has(topic) { renovation } else { none }
}
