// Turns tallies, and changes and their effects, into the words that the page shows.
import locale
import ../rules/collections { Counts, Refusal, most_hotels }
import ../rules/guestbooks { most_reviews }
import ../rules/names
import ../rules/pastes { Fault, longest_text }
import ../rules/phrases { Phrase, PhraseList }
import ../rules/shortlist { Group, Move }
import ../rules/standards { Standard, full_vote }
import ../rules/tallies { Tally }

// Gives "2¼" for 9 quarters.
pub fn votes(quarters: Int) -> Text {
  fraction = ["", "¼", "½", "¾"][quarters % full_vote]
  if quarters < full_vote and not fraction.is_empty() {
    fraction
  } else {
    "{quarters / full_vote}{fraction}"
  }
}

// A share isn't given for an unknown topic, where "100%" would say more than two guests can.
pub fn summary(tally: Tally, standard: Standard) -> Text {
  if tally.standing(standard) != :unknown and tally.percent() is some(percent) {
    "{percent}% in favor: {breakdown(tally)}"
  } else if tally.mentions() == 0 {
    "No votes, and it takes {standard.least_mentions}"
  } else {
    "Only {votes(tally.mentions())} of the {standard.least_mentions.with_noun("vote", "votes")} needed: {breakdown(tally)}"
  }
}

fn breakdown(tally: Tally) -> Text {
  mixed = if tally.mixed > 0 { ", {votes(tally.mixed)} both ways" } else { "" }
  "{votes(tally.praise)} for, {votes(tally.complaint)} against{mixed}"
}

expect [0, 1, 4, 9, 14].map(votes) == ["0", "¼", "1", "2¼", "3½"]

pub fn moves(all: [Move]) -> Text {
  if all.is_empty() { return "No hotel changed its group." }

  var sentences = List<Text>()
  for phrase, moved in all.group_by(move => Text(movement(move.from, move.to))) {
    sentences.push("{locale.list(moved.map(move => move.name))} {phrase}.")
  }

  sentences.join(" ")
}

table movement(from: Group, to: Group) -> Str {
  _     | :kept     => "joined your shortlist"
  :kept | _         => "left your shortlist"
  _     | :unknown  => "moved to Unknown"
  _     | :rejected => "moved to Guests complained"
}

// This finishes "The hotel would…".
pub table outlook(from: Group, to: Group) -> Str {
  :kept     | :kept     => "stay on your shortlist"
  _         | :kept     => "join your shortlist"
  :kept     | _         => "leave your shortlist"
  :unknown  | :unknown  => "stay under Unknown"
  _         | :unknown  => "move to Unknown"
  :rejected | :rejected => "stay under Guests complained"
  _         | :rejected => "move to Guests complained"
}

// Describes an edit that's about to be made to this list.
pub fn revision(list: PhraseList, removed: [Text], added: [Phrase]) -> Text {
  var sentences = removed.map(text => "Removed “{text}”.")
  for phrase in added {
    is_moved = list.find(phrase.text) is some(listed) and listed.meaning != phrase.meaning
    sentences.push(if is_moved { "Moved “{phrase.text}” here." } else { "Added “{phrase.text}”." })
  }

  if sentences.size > 3 { "Changed {sentences.size} phrases." } else { sentences.join(" ") }
}

pub fn pasted(counts: Counts) -> Text {
  "{counts.added.with_noun("review", "reviews")} added, {counts.replaced.with_commas()} replaced, {counts.skipped.with_commas()} skipped."
}

pub fn refusal(why: Refusal) -> Text {
  match why {
    :too_many_hotels => "You can't have more than {most_hotels} hotels. Delete one to make room."
    :name_taken => "You already have a hotel with that name."
    :target_gone => "That's no longer there. It may have been changed in another tab."
    :faulty_paste(line, fault) => refused_at(line, described(fault))
    :too_many_reviews(line) => refused_at(
      line,
      "this review would take your hotels past {most_reviews.with_commas()} reviews in all",
    )
    :edited_review_gone =>
      "This review is no longer there. It may have been deleted in another tab."
    :destination_gone => "That hotel is no longer there. It may have been deleted in another tab."
    :signature_taken => "That hotel already has a review by that guest on that date. Delete one of the two, or tell the guests apart, as with an initial."
  }
}

fn refused_at(line: Int, reason: Str) -> Text { "Line {line}: {reason}. Nothing was pasted." }

table described(fault: Fault) -> Text {
  :text_before_date => "there's text before the first date"
  :impossible_date  => "there's no such date"
  :no_name          => "the guest's name is missing after the date"
  :long_name        => "the guest's name has more than {names.longest} characters"
  :no_text          => "this review has no text"
  :long_text        => "this review has more than {longest_text.with_commas()} characters"
}
