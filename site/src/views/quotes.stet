// Guests' own words, with the phrases that were read marked in them.
import locale
import ../rules/evidence { Evidence, Excerpt, Side }
import ../rules/highlights
import ../rules/hotels { Review }
import ../rules/reader { Reading }
import ../rules/topics { Topic }
import ../trip

pub view Marked(reading: Reading, about: List<Topic>) {
  for at, piece in highlights.pieces(reading, about) key at {
    if piece.mark == :plain {
      {piece.text}
    } else {
      <mark data-tone={piece.mark.name}>{piece.text}</mark>
    }
  }
}

// The newest reviews on each side, up to `limit` of them.
pub view BothSides(evidence: Evidence, limit: Size? = none) {
  <div class="sides">
    <Quotes evidence={evidence} side={:praise} limit={limit}/>
    <Quotes evidence={evidence} side={:complaint} limit={limit}/>
  </div>
}

pub view Quotes(evidence: Evidence, side: Side, limit: Size? = none) {
  live excerpts = evidence.excerpts(side)
  live shown = @excerpts.first_items(limit else @excerpts.size).list()

  <div class="side-{side.name} quotes" data-tone={side.name}>
    <h4>
      {heading(side)}
      if @shown.size < @excerpts.size { <small>" latest {@shown.size} of {@excerpts.size}"</small> }
    </h4>
    for excerpt in @shown key excerpt.ballot.review.id {
      <Quotation excerpt={excerpt} topic={evidence.topic}/>
    }
    if @excerpts.is_empty() { <p class="muted">"None found."</p> }
  </div>
}

table heading(side: Side) -> Str {
  :praise    => "Praise"
  :complaint => "Complaints"
  :neither   => "Mentioned, but not counted"
}

view Quotation(excerpt: Excerpt, topic: Topic) {
  ballot = excerpt.ballot

  <figure class.outdated={ballot.is_outdated}>
    <blockquote>
      for at, quote in excerpt.quotes key at {
        <p><Marked reading={quote.reading} about={[topic]}/></p>
      }
    </blockquote>
    <figcaption>{([byline(ballot.review)] + notes(excerpt)).join(" · ")}</figcaption>
  </figure>
}

pub fn byline(review: Review) -> Text {
  "{review.guest}, {locale.month_name(review.date.month, short: true)} {review.date.year}"
}

// Whatever makes this quote worth other than one plain vote.
fn notes(excerpt: Excerpt) -> List<Text> {
  var found = List<Text>()
  if excerpt.quotes.all(quote => quote.stance == :neutral) { return found }
  if excerpt.ballot.vote == :mixed {
    found.push("this review goes both ways")
  } else if excerpt.quotes.size > 1 {
    found.push("{excerpt.quotes.size} sentences, one vote")
  }

  if excerpt.ballot.is_outdated {
    found.push("pre-renovation, worth {trip.standard.discount.label}")
  }

  found
}
