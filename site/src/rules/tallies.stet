// Adds up a topic's votes, and decides whether they're enough.
import ./ballots { Ballot }
import ./standards { Discount, Standard, full_vote }

// The weight of the votes of each kind, in quarters. A mixed vote is a mention, but isn't in favor.
pub data Tally { praise: Int, mixed: Int, complaint: Int }
  where praise >= 0 and mixed >= 0 and complaint >= 0

pub fn weight(ballot: Ballot, discount: Discount) -> Int {
  claim 0 <= result <= full_vote
  claim if ballot.vote == :neutral { result == 0 }
  claim if ballot.vote != :neutral {
    result == (if ballot.is_outdated { discount.quarters } else { full_vote })
  }

  if ballot.vote == :neutral {
    0
  } else if ballot.is_outdated {
    discount.quarters
  } else {
    full_vote
  }
}

pub fn count(ballots: [Ballot], discount: Discount) -> Tally {
  claim result.praise
    == ballots.sum(it => if it.vote == :praise { weight(it, discount) } else { 0 })
  claim result.mixed == ballots.sum(it => if it.vote == :mixed { weight(it, discount) } else { 0 })
  claim result.complaint
    == ballots.sum(it => if it.vote == :complaint { weight(it, discount) } else { 0 })
  claim result.mentions() <= full_vote * ballots.count(it => it.vote != :neutral)
  claim if result.praise > 0 { ballots.any(it => it.vote == :praise) }
  claim if result.mixed + result.complaint > 0 { ballots.any(it => it.vote.complains()) }

  var tally = Tally { praise: 0, mixed: 0, complaint: 0 }
  for ballot in ballots {
    match ballot.vote {
      :praise => tally.praise += weight(ballot, discount)
      :mixed => tally.mixed += weight(ballot, discount)
      :complaint => tally.complaint += weight(ballot, discount)
      :neutral => {}
    }
  }

  tally
}

pub fn Tally.mentions(self) -> Int { @praise + @mixed + @complaint }

// The share in favor. It's rounded down, so a hotel that misses 70% is never shown as having it.
pub fn Tally.percent(self) -> Int? {
  claim (result is none) == (@mentions() == 0)
  claim if result is some(percent) {
    percent * @mentions() <= 100 * @praise < (percent + 1) * @mentions()
  }

  if @mentions() == 0 { none } else { 100 * @praise / @mentions() }
}

// A topic is `disputed` if at least half is praise, but that's less than the traveler asks for.
pub table Standing | label: Str {
  praised          | "Praised"
  unknown          | "Unknown"
  disputed         | "Disputed"
  criticized       | "Criticized"
}

pub fn Standing.has_complaints(self) -> Bool { self is :disputed | :criticized }

pub fn Tally.standing(self, standard: Standard) -> Standing {
  spec is_enough = @mentions() >= standard.least_mentions * full_vote
  claim (result == :unknown) == not is_enough
  claim (result == :praised)
    == (is_enough and 100 * @praise >= standard.least_percent * @mentions())
  claim result.has_complaints()
    == (is_enough and 100 * @praise < standard.least_percent * @mentions())
  claim if result == :praised { @praise > @mixed + @complaint }
  claim if result.has_complaints() { @mixed + @complaint > 0 }

  if @mentions() < standard.least_mentions * full_vote { return :unknown }
  if 100 * @praise >= standard.least_percent * @mentions() { return :praised }
  if 2 * @praise >= @mentions() { :disputed } else { :criticized }
}

// For ranking, in thousandths. One imagined vote on each side puts 9 of 10 ahead of 3 of 3.
pub fn Tally.strength(self) -> Int { 1000 * (@praise + full_vote) / (@mentions() + 2 * full_vote) }
