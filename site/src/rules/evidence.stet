// All that a hotel's guests have said, topic by topic.
import ./ballots { Ballot, Quote, ReadHotel }
import ./corrections { Corrections }
import ./hotels { Hotel }
import ./stances { Stance }
import ./standards { Standard }
import ./tallies { Standing, Tally }
import ./topics { Topic }

pub data Evidence { key topic: Topic, ballots: List<Ballot>, tally: Tally, standing: Standing }

pub fn gather(
  source: ReadHotel,
  topic: Topic,
  corrections: Corrections,
  standard: Standard,
) -> Evidence {
  claim result.topic == topic and result.ballots == ballots.cast(source, topic, corrections)
  claim result.tally == tallies.count(result.ballots, standard.discount)
  claim result.standing == result.tally.standing(standard)

  // However much a few guests write, they can't make or break a hotel.
  claim if result.ballots.count(it => it.vote != :neutral) < standard.least_mentions {
    result.standing == :unknown
  }

  // No hotel is blamed without a complaint to quote, or recommended without praise.
  claim if result.standing.has_complaints() {
    result.ballots.any(it => it.quotes.any(quote => quote.stance.complains()))
  }

  claim if result.standing == :praised {
    result.ballots.any(it => it.quotes.any(quote => quote.stance.praises()))
  }

  cast = ballots.cast(source, topic, corrections)
  tally = tallies.count(cast, standard.discount)
  Evidence { topic, ballots: cast, tally, standing: tally.standing(standard) }
}

// An unknown topic has no share to compare, since "100%" would say more than two guests can.
pub fn Evidence.known_percent(self) -> Int? {
  if @standing == :unknown { none } else { @tally.percent() }
}

pub type Assessment { pub readonly hotel: Hotel, evidence: List<Evidence> }
  claim @evidence.size == Topic.all.size
  claim every topic: Topic { @evidence[Int(topic)].topic == topic }

pub fn assess(source: ReadHotel, corrections: Corrections, standard: Standard) -> Assessment {
  claim result.hotel == source.hotel
  claim every topic: Topic {
    result.on(topic) == gather(source, topic, corrections, standard)
  }

  Assessment {
    hotel: source.hotel,
    evidence: Topic.all.map(topic => gather(source, topic, corrections, standard)),
  }
}

pub fn Assessment.on(self, topic: Topic) -> read Evidence {
  claim result.topic == topic

  @evidence[Int(topic)]
}

// The sentences of one review that are on one side.
pub data Excerpt { ballot: Ballot, quotes: List<Quote> }

// A review that goes both ways is quoted on both sides.
pub fn Evidence.excerpts(self, side: Side) -> List<Excerpt> {
  // A side has each review that has a sentence for it, once and in order, and no other.
  claim result.map(excerpt => excerpt.ballot)
    == @ballots.filter(ballot => ballot.quotes.any(quote => belongs_on(side, quote.stance)))

  // Of each, it has all the sentences that belong there, and only those.
  claim every excerpt in result {
    excerpt.quotes == excerpt.ballot.quotes.filter(quote => belongs_on(side, quote.stance))
  }

  // No vote is counted without being quoted, and no review is quoted against its vote.
  claim every ballot in @ballots {
    is_quoted = result.any(excerpt => excerpt.ballot == ballot)
    (if side == :praise { is_quoted == ballot.vote.praises() })
      and (if side == :complaint { is_quoted == ballot.vote.complains() })
  }

  @ballots
    .map(ballot => Excerpt {
      ballot,
      quotes: ballot.quotes.filter(quote => side.takes(quote.stance)),
    })
    .filter(excerpt => not excerpt.quotes.is_empty())
}

pub type Side = praise | complaint | neither

// The claims go by this, and not by `Side.takes`, so that a slip in either is caught.
spec fn belongs_on(side: Side, stance: Stance) -> Bool {
  match stance {
    :praise => side == :praise
    :complaint => side == :complaint
    :mixed => side != :neither
    :neutral => side == :neither
  }
}

table Side.takes(self, stance: Stance) -> Bool {
  :praise    | :praise or :mixed    => true
  :complaint | :complaint or :mixed => true
  :neither   | :neutral             => true
  _          | _                    => false
}
