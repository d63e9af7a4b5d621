// A change to a pasted review's hotel, date or guest, and the form that it's typed in.
import time { Date }
import ./form_text
import ./hotels { Review }
import ./names { Name }

// `shown` is the review as it was when its form opened. What the traveler left alone is none, so
// that saving doesn't take back what another tab has changed since.
pub data ReviewEdit { shown: Review, hotel: Int? = none, date: Date? = none, guest: Name? = none }

// Another tab may have replaced the text or edited the rest. The id alone won't do, since the ids
// start again if what was saved is lost.
pub fn ReviewEdit.is_for(self, review: Review) -> Bool {
  review.id == @shown.id
    and (review.text == @shown.text
      or (review.date == @shown.date and review.guest == @shown.guest))
}

// The date is text, since a browser's date field can't hold the year 0000, which a paste takes, and
// doesn't hand over an impossible date to be refused with a reason.
pub data Form { hotel: Int, date: Text, guest: Text }

pub type Mistake = no_date | bad_date | no_name | long_name

pub fn Form.of(review: Review, hotel: Int) -> Form {
  Form { hotel, date: "{review.date}", guest: review.guest }
}

// What the form changes of a review that it was filled in from. This is none if that's nothing.
pub fn Form.changes(self, shown: Review, shown_hotel: Int) -> ReviewEdit? {
  written = form_text.trim(@date)
  if written.is_empty() { fail Mistake.no_date }
  date = Date.parse(written) else fail Mistake.bad_date

  name = form_text.trim(@guest)
  if name.is_empty() { fail Mistake.no_name }
  guest = Name.of(name) else fail Mistake.long_name

  wanted = ReviewEdit {
    shown,
    hotel: if @hotel == shown_hotel { none } else { @hotel },
    date: if date == shown.date { none } else { date },
    guest: if guest == shown.guest { none } else { guest },
  }

  if wanted == (ReviewEdit { shown }) { none } else { wanted }
}
