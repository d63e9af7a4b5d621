// Turns tallies, and changes and their effects, into the words that the page shows.
import locale
import ../rules/collections { Refusal, most_hotels }
import ../rules/phrases { Phrase, PhraseList }
import ../rules/shortlist { Group, Move }
import ../rules/standards { Standard, full_vote }
import ../rules/tallies { Tally }

// Gives "2¼" for 9 quarters.
pub fn votes(quarters: Int) -> Text {
  fraction = ["", "¼", "½", "¾"][quarters % full_vote]
  if quarters < full_vote and not fraction.is_empty() {
    fraction
  } else {
    "{quarters / full_vote}{fraction}"
  }
}

// A share isn't given for an unknown topic, where "100%" would say more than two guests can.
pub fn summary(tally: Tally, standard: Standard) -> Text {
  if tally.standing(standard) != :unknown and tally.percent() is some(percent) {
    "{percent}% in favor: {breakdown(tally)}"
  } else if tally.mentions() == 0 {
    "No votes, and it takes {standard.least_mentions}"
  } else {
    "Only {votes(tally.mentions())} of the {standard.least_mentions.with_noun("vote", "votes")} needed: {breakdown(tally)}"
  }
}

fn breakdown(tally: Tally) -> Text {
  mixed = if tally.mixed > 0 { ", {votes(tally.mixed)} both ways" } else { "" }
  "{votes(tally.praise)} for, {votes(tally.complaint)} against{mixed}"
}

expect [0, 1, 4, 9, 14].map(votes) == ["0", "¼", "1", "2¼", "3½"]

pub fn moves(all: [Move]) -> Text {
  if all.is_empty() { return "No hotel changed its group." }

  var sentences = List<Text>()
  for phrase, moved in all.group_by(move => Text(movement(move.from, move.to))) {
    sentences.push("{locale.list(moved.map(move => move.name))} {phrase}.")
  }

  sentences.join(" ")
}

table movement(from: Group, to: Group) -> Str {
  _     | :kept     => "joined your shortlist"
  :kept | _         => "left your shortlist"
  _     | :unknown  => "moved to Unknown"
  _     | :rejected => "moved to Guests complained"
}

// This finishes "The hotel would…".
pub table outlook(from: Group, to: Group) -> Str {
  :kept     | :kept     => "stay on your shortlist"
  _         | :kept     => "join your shortlist"
  :kept     | _         => "leave your shortlist"
  :unknown  | :unknown  => "stay under Unknown"
  _         | :unknown  => "move to Unknown"
  :rejected | :rejected => "stay under Guests complained"
  _         | :rejected => "move to Guests complained"
}

// Describes an edit that's about to be made to this list.
pub fn revision(list: PhraseList, removed: [Text], added: [Phrase]) -> Text {
  var sentences = removed.map(text => "Removed “{text}”.")
  for phrase in added {
    is_moved = list.find(phrase.text) is some(listed) and listed.meaning != phrase.meaning
    sentences.push(if is_moved { "Moved “{phrase.text}” here." } else { "Added “{phrase.text}”." })
  }

  if sentences.size > 3 { "Changed {sentences.size} phrases." } else { sentences.join(" ") }
}

pub table refusal(why: Refusal) -> Text {
  :too_many_hotels => "You can't have more than {most_hotels} hotels. Delete one to make room."
  :name_taken      => "You already have a hotel with that name."
  :gone            => "That's no longer there. It may have been changed in another tab."
}
