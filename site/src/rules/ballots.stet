// Turns each review into its one vote on a topic.
import ./corrections { Corrections, Spot }
import ./hotels { Hotel, Review }
import ./phrases { Index }
import ./reader { Reading }
import ./stances { Stance }
import ./topics { Topic }

pub data ReadReview { review: Review, sentences: List<Reading> }

// A hotel whose reviews have been read, each of them once.
pub type ReadHotel { pub readonly hotel: Hotel, pub readonly reviews: List<ReadReview> }
  claim @reviews.size == @hotel.reviews.size
  claim every at, it in @reviews { it.review == @hotel.reviews[at] }

pub fn ReadHotel.new(hotel: Hotel, index: Index) -> ReadHotel {
  claim result.hotel == hotel

  reviews = hotel.reviews.map(review => ReadReview {
    review,
    sentences: reader.read_review(review.text, index),
  })

  ReadHotel { hotel, reviews }
}

// A sentence, and where it stands on one topic once any correction is applied.
pub data Quote { reading: Reading, stance: Stance, is_corrected: Bool }

pub fn quote(review: Review, reading: Reading, topic: Topic, corrections: Corrections) -> Quote {
  spec correction =
    corrections.stances.get(Spot { review_id: review.id, sentence: reading.text, topic })
  claim result.stance == (correction else reading.stance(topic))
  claim result.reading == reading and result.is_corrected == (correction is not none)

  corrected = corrections.stances.get(Spot { review_id: review.id, sentence: reading.text, topic })
  Quote {
    reading,
    stance: corrected else reading.stance(topic),
    is_corrected: corrected is not none,
  }
}

// However many of its sentences are about the topic, a review has one `vote`, which is neutral if
// it takes no side.
pub type Ballot {
  pub readonly review: Review,
  pub readonly quotes: List<Quote>,
  pub readonly vote: Stance,
  pub readonly is_outdated: Bool,
}
  // A review that complains anywhere never votes in favor, and each vote has a quote to show for
  // it.
  claim (@vote == :praise)
    == (@quotes.any(it => it.stance.praises()) and not @quotes.any(it => it.stance.complains()))
  claim @vote.complains() == @quotes.any(it => it.stance.complains())
  claim @vote.praises() == @quotes.any(it => it.stance.praises())

// One ballot for each of the hotel's reviews.
pub fn cast(source: ReadHotel, topic: Topic, corrections: Corrections) -> List<Ballot> {
  claim result.size == source.hotel.reviews.size
  claim every at, ballot in result { ballot.review == source.hotel.reviews[at] }
  claim every at, ballot in result {
    ballot.quotes == quotes_of(source.reviews[at], topic, corrections)
  }

  claim every ballot in result {
    ballot.is_outdated
      == (source.hotel.renovation is some(renovation)
        and renovation.topics.has(topic)
        and ballot.review.date < renovation.finished)
  }

  source.reviews.map(it => ballot_of(it, source.hotel, topic, corrections))
}

fn ballot_of(source: ReadReview, hotel: Hotel, topic: Topic, corrections: Corrections) -> Ballot {
  review = source.review
  quotes = quotes_of(source, topic, corrections)
  vote = stances.combine(quotes.map(it => it.stance))
  is_outdated = hotel.renovation_of(topic) is some(renovation) and review.date < renovation.finished
  Ballot { review, quotes, vote, is_outdated }
}

// The sentences that bear on the topic. None that takes a side is left out, and none is made up.
fn quotes_of(source: ReadReview, topic: Topic, corrections: Corrections) -> List<Quote> {
  claim every reading in source.sentences {
    quoted = quote(source.review, reading, topic, corrections)
    quoted.stance == :neutral or result.has(quoted)
  }

  claim every it in result {
    any reading in source.sentences { it == quote(source.review, reading, topic, corrections) }
  }

  source.sentences
    .map(reading => quote(source.review, reading, topic, corrections))
    .filter(it => it.is_corrected or it.reading.mentions(topic))
}
