// How much evidence the traveler asks for.
import json { Json }

// Votes are counted in quarters, so that a discounted one is still a whole number.
pub const full_vote = 4

// What a vote from before a renovation is worth.
pub table Discount | quarters: Int | label: Str {
  nothing          | 0             | "nothing"
  quarter          | 1             | "¼ of a vote"
  half             | 2             | "½ of a vote"
  full             | 4             | "a full vote"
}

pub Discount is Json

claim every discount: Discount { discount == :full or discount.quarters < full_vote }

pub type Mentions = Int where 1 <= it <= 8
pub type Share = Int where 55 <= it <= 100

pub data Standard {
  least_mentions: Mentions = 3,
  least_percent: Share = 70,
  discount: Discount = :quarter,
}

pub Standard is Json

// A change names only what the traveler touched, so that it can't put back a stale copy of the
// rest.
pub type Adjustment = mentions(Mentions) | share(Share) | discount(Discount) | usual

pub fn Standard.adjust(edit self, adjustment: Adjustment) {
  match adjustment {
    :mentions(least) => @least_mentions = least
    :share(least) => @least_percent = least
    :discount(worth) => @discount = worth
    :usual => self = Standard {}
  }
}
