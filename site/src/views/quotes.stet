// Guests' own words, with the phrases that were read marked in them.
import icons { Icon }
import locale
import ../rules/ballots { Quote }
import ../rules/evidence { Evidence, Excerpt, Side }
import ../rules/highlights
import ../rules/hotels { Review }
import ../rules/reader { Reading }
import ../rules/topics { Topic }
import ../trip
import ./correction_dialog

pub view Marked(reading: Reading, about: List<Topic>) {
  for at, piece in highlights.pieces(reading, about) key at {
    if piece.mark == :plain {
      {piece.text}
    } else {
      <mark data-tone={piece.mark.name}>{piece.text}</mark>
    }
  }
}

// A sentence with its button. A correction shows in place of the marks that it overrules.
pub view CorrectableSentence(review: Review, reading: Reading, about: List<Topic>) {
  live corrected = about.filter(topic => quote_on(topic).is_corrected)

  fn quote_on(topic: Topic) -> Quote {
    ballots.quote(review.id, reading, topic, trip.corrections_beside(review.id))
  }

  <p class="sentence">
    <span class="words">
      <Marked reading={reading} about={about.filter(topic => not @corrected.has(topic))}/>
    </span>
    for topic in @corrected {
      stance = quote_on(topic).stance
      <span class="badge" data-tone={stance.name}>"You said {topic.label}: {stance.label}"</span>
    }
    <button
      class="plain"
      aria-label="Misread? {reading.sentence.text}"
      on.click={correction_dialog.open(review, reading.sentence)}
    >
      <Icon name={icons.pencil}/>
      "Misread?"
    </button>
  </p>
}

// The newest reviews on each side, up to `limit` of them.
pub view BothSides(evidence: Evidence, limit: Size? = none) {
  <div class="sides">
    <Quotes evidence={evidence} side={:praise} limit={limit}/>
    <Quotes evidence={evidence} side={:complaint} limit={limit}/>
  </div>
}

pub view Quotes(evidence: Evidence, side: Side, limit: Size? = none) {
  live excerpts = evidence.excerpts(side)
  live shown = @excerpts.first_items(limit else @excerpts.size).list()

  <div class="side-{side.name} quotes" data-tone={side.name}>
    <h4>
      {heading(side)}
      if @shown.size < @excerpts.size { <small>" latest {@shown.size} of {@excerpts.size}"</small> }
    </h4>
    for excerpt in @shown key excerpt.ballot.review.id {
      <Quotation excerpt={excerpt} topic={evidence.topic}/>
    }
    if @excerpts.is_empty() { <p class="muted">"None found."</p> }
  </div>
}

table heading(side: Side) -> Str {
  :praise    => "Praise"
  :complaint => "Complaints"
  :neither   => "Not counted"
}

view Quotation(excerpt: Excerpt, topic: Topic) {
  ballot = excerpt.ballot

  <figure class.outdated={ballot.is_outdated}>
    <blockquote>
      for at, quote in excerpt.quotes key at {
        <CorrectableSentence review={ballot.review} reading={quote.reading} about={[topic]}/>
      }
    </blockquote>
    <figcaption>{([byline(ballot.review)] + notes(excerpt)).join(" · ")}</figcaption>
  </figure>
}

pub fn byline(review: Review) -> Text {
  "{review.guest}, {locale.month_name(review.date.month, short: true)} {review.date.year}"
}

// Whatever makes this quote worth other than one plain vote.
fn notes(excerpt: Excerpt) -> List<Text> {
  var found = List<Text>()
  if excerpt.quotes.all(quote => quote.stance == :neutral) { return found }
  if excerpt.ballot.vote == :mixed {
    found.push("this review goes both ways")
  } else if excerpt.quotes.size > 1 {
    found.push("{excerpt.quotes.size} sentences, one vote")
  }

  if excerpt.ballot.is_outdated {
    found.push("pre-renovation, worth {trip.standard.discount.label}")
  }

  found
}
