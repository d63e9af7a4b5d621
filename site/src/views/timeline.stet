// A topic's votes by date, with praise above the line and complaints below it.
import locale
import time { Date }
import ../rules/evidence { Evidence }
import ../rules/hotels { Renovation }
import ../rules/tallies
import ../rules/town
import ../trip
import ./quotes

// All the hotels share one scale, which has a month to spare at each end.
const days = town.all.flat_map(hotel => hotel.reviews.map(review => Int(review.date.day_number())))
const first_day = (days.min() else 0) - 30
const last_day = (days.max() else 0) + 30

const quarter_starts = List
  .filled_by(last_day - first_day, n => Date.from_day_number(first_day + n))
  .filter(date => date.day == 1 and date.month % 3 == 1)

// As a percentage of the width.
fn position(date: Date) -> F64 {
  F64(1000 * (date.day_number() - first_day) / (last_day - first_day)).clamp(0.0, 1000.0) / 10.0
}

pub view Timeline(evidence: Evidence, renovation: Renovation?) {
  <div class="timeline" role="img" aria-label="The votes by date. Each one is quoted below.">
    if renovation is some(done) {
      <div class="before" style.width="{position(done.finished)}%">
        <span>"Before the renovation"</span>
      </div>
    }
    for date in quarter_starts key "{date}" {
      <span class="tick" style.left="{position(date)}%">
        if date.month == 1 {
          <b>"{date.year}"</b>
        } else {
          {locale.month_name(date.month, short: true)}
        }
      </span>
    }
    for ballot in evidence.ballots if ballot.vote != :neutral key ballot.review.id {
      <span
        class="vote weight-{tallies.weight(ballot, trip.standard.discount)}"
        data-tone={ballot.vote.name}
        data-tip="{quotes.byline(ballot.review)}: {ballot.quotes.map(it => it.reading.text).join(" ")}"
        style.left="{position(ballot.review.date)}%"
      ></span>
    }
  </div>
}
