// A change to a pasted review's hotel, date or guest.
import time { Date }
import ./hotels { Review }
import ./names { Name }

// `shown` is the review as it was when its form opened. What the traveler left alone is none, so
// that saving doesn't take back what another tab has changed since.
pub data ReviewEdit { shown: Review, hotel: Int? = none, date: Date? = none, guest: Name? = none }

// Another tab may have replaced the text or edited the rest. The id alone won't do, since the ids
// start again if what was saved is lost.
pub fn ReviewEdit.is_for(self, review: Review) -> Bool {
  review.id == @shown.id
    and (review.text == @shown.text or (review.date == @shown.date and review.guest == @shown.guest))
}
