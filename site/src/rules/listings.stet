// What the traveler says about a hotel of their own, and the form that it's typed in.
import json { Json }
import time { Date }
import ./form_text
import ./hotels { Renovation }
import ./names { Name }
import ./topics { Topic }

pub type Price = Int where 1 <= it <= 9999

// `area` is empty if none was given.
pub data Listing { name: Name, price: Price, area: Text, renovation: Renovation? }
  where renovation is none or (renovation is some(done) and not done.topics.is_empty())

pub Listing is Json

// The last three only count if it `is_renovated`.
pub data Form {
  name: Text = "",
  price: Text = "",
  area: Text = "",
  is_renovated: Bool = false,
  finished: Date? = none,
  work: Text = "",
  topics: List<Topic> = [],
}

pub type Mistake = no_name | long_name | bad_price | no_date | no_work | no_topic

pub fn Form.of(listing: Listing) -> Form {
  form = Form { name: listing.name, price: "{listing.price}", area: listing.area }
  done = listing.renovation else return form
  Form { ..form, is_renovated: true, finished: done.finished, work: done.work, topics: done.topics }
}

pub fn Form.listing(self) -> Listing {
  name = form_text.trim(@name)
  if name.is_empty() { fail Mistake.no_name }

  Listing {
    name: Name.of(name) else fail Mistake.long_name,
    price: read_price(form_text.trim(@price)) else fail Mistake.bad_price,
    area: form_text.trim(@area),
    renovation: if @is_renovated { @renovation() } else { none },
  }
}

fn Form.renovation(self) -> Renovation {
  finished = @finished else fail Mistake.no_date
  work = form_text.trim(@work)
  if work.is_empty() { fail Mistake.no_work }
  topics = Topic.all.filter(topic => @topics.has(topic))
  if topics.is_empty() { fail Mistake.no_topic }
  Renovation { finished, work, topics }
}

// Takes "$1,200" as well as "1200", but not "12,50", which may mean cents.
fn read_price(typed: Str) -> Price? {
  (head, tail) = typed.trim_prefix("$").cut(',')
  if tail is some(digits) and (head.is_empty() or digits.size != 3) { return none }
  Price.of(try "{head}{tail else ""}".parse_digits(10))
}
