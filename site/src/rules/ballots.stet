// Turns each review into its one vote on a topic.
import ./corrections { Corrections, Spot }
import ./hotels { Hotel, Review }
import ./phrases { Index }
import ./reader { Reading }
import ./rulebook_stops
import ./sentences
import ./stances { Stance }
import ./topics { Topic }
import ./words

pub data ReadReview { review: Review, sentences: List<Reading> }

// A hotel whose reviews have been read, each of them once.
pub type ReadHotel { pub readonly hotel: Hotel, pub readonly reviews: List<ReadReview> }
  claim @reviews.size == @hotel.reviews.size
  claim every at, it in @reviews { it.review == @hotel.reviews[at] }

pub fn ReadHotel.new(hotel: Hotel, index: Index) -> ReadHotel {
  claim result.hotel == hotel
  claim every it in result.reviews { reader.are_readings_of(it.sentences, it.review.text, index) }

  reviews = hotel.reviews.map(review => ReadReview {
    review,
    sentences: reader.read_review(review.text, index),
  })

  ReadHotel { hotel, reviews }
}

// A sentence, and where it stands on one topic once any correction is applied.
pub data Quote { reading: Reading, stance: Stance, is_corrected: Bool }

pub fn quote(review_id: Int, reading: Reading, topic: Topic, corrections: Corrections) -> Quote {
  spec correction =
    corrections.stances.get(Spot { review_id, sentence: reading.sentence.text, topic })
  claim result.stance == (correction else reading.stance(topic))
  claim result.reading == reading and result.is_corrected == (correction is not none)

  corrected = corrections.stances.get(Spot { review_id, sentence: reading.sentence.text, topic })
  Quote {
    reading,
    stance: corrected else reading.stance(topic),
    is_corrected: corrected is not none,
  }
}

// However many of its sentences are about the topic, a review has one `vote`, which is neutral if
// it takes no side.
pub type Ballot {
  pub readonly review: Review,
  pub readonly quotes: List<Quote>,
  pub readonly vote: Stance,
  pub readonly is_outdated: Bool,
}
  // A review that complains anywhere never votes in favor, and each vote has a quote to show for
  // it.
  claim (@vote == :praise)
    == (@quotes.any(it => it.stance.praises()) and not @quotes.any(it => it.stance.complains()))
  claim @vote.complains() == @quotes.any(it => it.stance.complains())
  claim @vote.praises() == @quotes.any(it => it.stance.praises())

// One ballot for each of the hotel's reviews.
pub fn cast(source: ReadHotel, topic: Topic, corrections: Corrections) -> List<Ballot> {
  claim result.size == source.hotel.reviews.size
  claim every at, ballot in result { ballot.review == source.hotel.reviews[at] }
  claim every at, ballot in result {
    sentences = source.reviews[at].sentences
    ballot.quotes == quotes_of(ballot.review.id, sentences, topic, corrections)
      and ballot.vote == vote_of(ballot.review.id, sentences, topic, corrections)
  }

  claim every ballot in result {
    ballot.is_outdated
      == (source.hotel.renovation is some(renovation)
        and renovation.topics.has(topic)
        and ballot.review.date < renovation.finished)
  }

  source.reviews.map(it => ballot_of(it, source.hotel, topic, corrections))
}

fn ballot_of(source: ReadReview, hotel: Hotel, topic: Topic, corrections: Corrections) -> Ballot {
  review = source.review
  quotes = quotes_of(review.id, source.sentences, topic, corrections)
  is_outdated = hotel.renovation_of(topic) is some(renovation) and review.date < renovation.finished
  Ballot { review, quotes, vote: sum_up(quotes), is_outdated }
}

fn sum_up(quotes: [Quote]) -> Stance { stances.combine(quotes.map(it => it.stance)) }

fn vote_of(review_id: Int, sentences: [Reading], topic: Topic, corrections: Corrections) -> Stance {
  // It only praises if the traveler said so, or a sentence has praise that no negative, wish or
  // question touches.
  claim if result.praises() {
    any reading in sentences {
      if corrections.stances.get(Spot { review_id, sentence: reading.sentence.text, topic })
          is some(said) {
        said.praises()
      } else {
        rulebook_stops.has_clear_praise(reading.context.words, reading.context.matches, topic)
          and not reading.context.is_question
          and not reading.sentence.adjoins_question
      }
    }
  }

  // No correction is overlooked, and nor is any plain praise or complaint.
  claim every reading in sentences {
    if corrections.stances.get(Spot { review_id, sentence: reading.sentence.text, topic })
        is some(said) {
      (if said.praises() { result.praises() }) and (if said.complains() { result.complains() })
    } else {
      (if reader.plainly_says(reading, topic, :praise) { result.praises() })
        and (if reader.plainly_says(reading, topic, :complaint) { result.complains() })
    }
  }

  sum_up(quotes_of(review_id, sentences, topic, corrections))
}

// How a review that's only being tried out would vote. With no corrections, its id doesn't matter.
pub fn trial_vote(sentences: [Reading], topic: Topic) -> Stance {
  vote_of(0, sentences, topic, Corrections {})
}

pub proof fn a_trial_votes_as_a_real_review_does(source: ReadHotel, topic: Topic) {
  claim every at, ballot in cast(source, topic, Corrections {}) {
    ballot.vote == trial_vote(source.reviews[at].sentences, topic)
  }
}

// "Never quiet" can't count as praise, all the way from a review's text to its vote.
pub proof fn denied_praise_wins_no_vote(
  hotel: Hotel,
  index: Index,
  topic: Topic,
  corrections: Corrections,
) {
  claim if ReadHotel(hotel, index) returns source {
    every ballot in cast(source, topic, corrections) {
      if ballot.vote is :praise | :mixed {
        has_true_praise(ballot.review, index, topic, corrections)
      }
    }
  }
}

// Nothing else in a review, and no other correction, can make "never quiet" vote in favor.
pub proof fn denied_praise_is_never_outvoted(
  source: ReadHotel,
  topic: Topic,
  corrections: Corrections,
) {
  claim every at, ballot in cast(source, topic, corrections) {
    every reading in source.reviews[at].sentences {
      spot = Spot { review_id: ballot.review.id, sentence: reading.sentence.text, topic }
      if reading.findings.any(it => it.topic == topic and it.verdict == :denied_praise)
          and not corrections.stances.has(spot) {
        ballot.vote is :complaint | :mixed
      }
    }
  }
}

// Whether some sentence was corrected to praise, or else has praise that no negative, wish or
// question touches.
spec fn has_true_praise(
  review: Review,
  index: Index,
  topic: Topic,
  corrections: Corrections,
) -> Bool {
  opaque

  any it in sentences.find(review.text) {
    spot = Spot { review_id: review.id, sentence: it.text, topic }
    if corrections.stances.get(spot) is some(said) {
      said is :praise | :mixed
    } else {
      split = words.split(it.text)
      not it.text.has('?')
        and not it.adjoins_question
        and rulebook_stops.has_clear_praise(split, index.search(split), topic)
    }
  }
}

// The sentences that bear on the topic. None that takes a side is left out, and none is made up.
fn quotes_of(
  review_id: Int,
  sentences: [Reading],
  topic: Topic,
  corrections: Corrections,
) -> List<Quote> {
  claim every reading in sentences {
    quoted = quote(review_id, reading, topic, corrections)
    quoted.stance == :neutral or result.has(quoted)
  }

  claim every it in result {
    any reading in sentences { it == quote(review_id, reading, topic, corrections) }
  }

  // One that takes no side is kept, for "Not counted", just when it has a phrase of the topic.
  claim every reading in sentences {
    quoted = quote(review_id, reading, topic, corrections)
    if quoted.stance == :neutral {
      result.has(quoted) == any found in reading.context.matches { found.meaning.topic == topic }
    }
  }

  sentences
    .map(reading => quote(review_id, reading, topic, corrections))
    .filter(it => it.stance != :neutral or it.reading.mentions(topic))
}
