// A topic's votes by date, with praise above the line and complaints below it.
import locale
import time { Date }
import ../rules/evidence { Evidence }
import ../rules/hotels { Hotel }
import ../rules/tallies
import ../trip
import ./quotes

// The hotels of a set share one scale, which has a month to spare at each end.
data Scale { first_day: Int, last_day: Int, ticks: List<Date> }

const spare_days = 30
const most_ticks = 7

// The months from one tick to the next. The last is enough for any two dates.
const tick_steps: List<Int> = [1, 3, 6, 12, 24, 60, 120, 240, 600, 1200, 2400, 6000, 24_000]

// This is none if they have no reviews.
fn scale_of(hotels: [Hotel]) -> Scale? {
  dates = hotels.flat_map(hotel => hotel.reviews.map(review => review.date))
  (first, last) = (try dates.min(), try dates.max())
  (first_day, last_day) = (first.day_number() - spare_days, last.day_number() + spare_days)

  (first_month, last_month) = (month_number(first) - 1, month_number(last) + 1)
  step = tick_steps.first_where(months => last_month - first_month <= months * most_ticks)
    else panic("a year has at most four digits")

  var ticks = List<Date>()
  for nth in first_month.ceil_div(step)..=last_month / step {
    date = Date.of((nth * step).floor_div(12), (nth * step).floor_mod(12) + 1, 1) else continue
    if first_day <= date.day_number() < last_day { ticks.push(date) }
  }

  Scale { first_day, last_day, ticks }
}

fn month_number(date: Date) -> Int { Int(date.year) * 12 + date.month - 1 }

// As a percentage of the width.
fn Scale.position(self, date: Date) -> F64 {
  thousandths = 1000 * (date.day_number() - @first_day) / (@last_day - @first_day)
  F64(thousandths).clamp(0.0, 1000.0) / 10.0
}

pub view Timeline(hotel: Hotel, evidence: Evidence) {
  live whole_scale = scale_of(trip.hotels_beside(hotel.id))

  scale = @whole_scale else return
  has_year = scale.ticks.any(date => date.month == 1)

  <div class="timeline" role="img" aria-label="The votes by date. Each one is quoted below.">
    if hotel.renovation_of(evidence.topic) is some(done) {
      width = scale.position(done.finished)

      <div class="before" style.width="{width}%">
        // The label goes on whichever side has room for it.
        if width < 100.0 / 3.0 {
          <span class="after">"After the renovation"</span>
        } else {
          <span>"Before the renovation"</span>
        }
      </div>
    }
    for at, date in scale.ticks key "{date}" {
      <span class="tick" style.left="{scale.position(date)}%">
        if date.month == 1 {
          <b>"{date.year}"</b>
        } else {
          {locale.month_name(date.month, short: true)}
          if at == scale.ticks.size / 2 and not has_year { <b>" {date.year}"</b> }
        }
      </span>
    }
    for ballot in evidence.ballots if ballot.vote != :neutral key ballot.review.id {
      <span
        class="vote weight-{tallies.weight(ballot, trip.standard.discount)}"
        data-tone={ballot.vote.name}
        data-tip="{quotes.byline(ballot.review)}: {ballot.quotes.map(it => it.reading.sentence.text).join(" ")}"
        style.left="{scale.position(ballot.review.date)}%"
      ></span>
    }
  </div>
}
