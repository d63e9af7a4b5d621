// Reads one sentence: which topics it's about, and where it stands on each.
import ./grammar { Clause }
import ./negation { Context, Verdict }
import ./phrases { Index, Match, Tone }
import ./rulebook
import ./rulebook_stops
import ./sentences { Sentence }
import ./stances { Stance }
import ./stops { Obstacle }
import ./topics { Topic }
import ./words { Word }

// What one phrase says about one topic. Praise may have an `obstacle`, which keeps it from
// counting.
pub data Finding {
  topic: Topic,
  phrase: Match,
  verdict: Verdict,
  obstacle: Obstacle?,
  is_conceded: Bool,
  is_about_a_room: Bool,
}

// The side that it counts for, unless it's outweighed.
pub fn Finding.tone(self) -> Tone? {
  if @obstacle is none { @verdict.tone } else { none }
}

pub type Reading {
  pub readonly sentence: Sentence,
  pub readonly context: Context,
  pub readonly findings: List<Finding>,
}
  // Each finding is a phrase of the sentence, and is on that phrase's topic if it has one.
  claim every finding in @findings {
    @context.matches.has(finding.phrase)
      and (finding.phrase.meaning.topic else finding.topic) == finding.topic
  }

  claim every finding in @findings {
    finding.is_about_a_room == rulebook.is_about_a_room(finding.phrase, @context.words)
  }

  // "Never quiet" can't count as praise, whatever the phrase list holds.
  claim every finding in @findings {
    if finding.tone() == :praise { rulebook.reads_as_praise(finding.phrase, @context.words) }
  }

  // This is the promise under "Try to fool the reader". It doesn't depend on the rulebook.
  claim every finding in @findings {
    if finding.phrase.meaning.tone == :praise and finding.tone() == :praise {
      every at in max(0, finding.phrase.start - 1)..finding.phrase.end {
        @context.words[at].key is not "never" | "not" | "no"
      }
    }
  }

  // A guest's complaint is never made into praise by a negative from across a mark. This doesn't
  // depend on what the rulebook calls an aside or a denial.
  claim every finding in @findings {
    if finding.phrase.meaning.tone == :complaint and finding.tone() == :praise {
      any at in 0..finding.phrase.start {
        is_unparted_negative(@context.words, at, finding.phrase.start)
      }
    }
  }

  // Praise that a negative stops never counts, whatever the phrase list holds.
  claim every finding in @findings {
    if finding.tone() == :praise {
      rulebook_stops.is_clear(finding.phrase, @context.words, @context.matches)
    }
  }

  // Nor does praise that's in a question, or that runs into or out of one.
  claim every finding in @findings {
    if finding.tone() == :praise { not @context.is_question and not @sentence.adjoins_question }
  }

  // Nor does a wish, such as "a quiet room would be nice".
  claim every finding in @findings {
    if finding.tone() == :praise {
      not rulebook_stops.is_wished_for(finding.phrase, @context.words, @context.matches)
    }
  }

  // Listed praise is only held against a hotel if a negative denies it outright.
  claim every finding in @findings {
    if finding.phrase.meaning.tone == :praise and finding.tone() == :complaint {
      rulebook.is_denied_outright(finding.phrase, @context.words)
    }
  }

  // Only praise has an obstacle, and it then counts for neither side.
  claim every finding in @findings {
    if finding.obstacle is not none { finding.verdict.tone == :praise and finding.tone() is none }
  }

  // Praise that's said to be stopped by a negative has one to show for it.
  claim every finding in @findings {
    if finding.obstacle is some(:negative(at)) { rulebook.is_negative(@context.words, at) }
  }

  // The traveler is only told of a negative if the sentence has one.
  claim every finding in @findings {
    if finding.verdict == :unclear { rulebook.has_negative(@context.words) }
  }

  // In a plain statement, each phrase means what the list says.
  claim every phrase in @context.matches {
    if is_plainly_stated(phrase, @sentence, @context) { is_taken_as_listed(phrase, @findings) }
  }

// Whether the word at `at` is a negative on one line, with no punctuation or symbol between it and
// the word at `end`. The comma in "never, ever" doesn't count.
spec fn is_unparted_negative(sentence: [Word], at: Int, end: Int) -> Bool {
  rulebook.is_negative(sentence, at)
    and not sentence[at].is_wrapped
    and end < sentence.size
    and (every next in at + 1..=end { not sentence[next].is_set_off })
    and every mark in at + 1..=end {
      if sentence[mark].key == "," {
        sentence[mark - 1].key == "never" and sentence[mark + 1].key == "ever"
      }
    }
}

// A question beside the sentence only costs it its praise.
spec fn is_plainly_stated(phrase: Match, sentence: Sentence, context: Context) -> Bool {
  not context.is_question
    and rulebook.is_plain(context.words)
    and (phrase.meaning.tone == :complaint or not sentence.adjoins_question)
}

spec fn is_taken_as_listed(phrase: Match, findings: [Finding]) -> Bool {
  if phrase.meaning.topic is some(topic) and phrase.meaning.tone is some(tone) {
    any it in findings {
      it.topic == topic and it.tone() == tone and not it.is_conceded
    }
  }
}

// Whether it plainly states a phrase that's listed under this topic and tone.
pub spec fn plainly_says(reading: Reading, topic: Topic, tone: Tone) -> Bool {
  any phrase in reading.context.matches {
    phrase.meaning.topic == topic
      and phrase.meaning.tone == tone
      and is_plainly_stated(phrase, reading.sentence, reading.context)
  }
}

pub fn read_sentence(sentence: Sentence, index: Index) -> Reading {
  claim is_reading_of(result, sentence, index)

  context = Context(sentence.text, index)
  var findings = List<Finding>()
  for phrase in context.matches {
    findings.push(finding_of(phrase, sentence, context, index) else continue)
  }

  Reading { sentence, context, findings }
}

fn finding_of(phrase: Match, sentence: Sentence, context: Context, index: Index) -> Finding? {
  require phrase.end <= context.words.size
  claim if result is some(it) and it.tone() == :praise {
    it.phrase == phrase and rulebook_stops.is_clear(phrase, context.words, context.matches)
  }

  claim if result is some(it) {
    it.is_about_a_room == rulebook.is_about_a_room(phrase, context.words)
  }

  claim if result is some(it) and (it.verdict == :unclear or it.obstacle is some(:negative(_))) {
    rulebook.has_negative(context.words)
  }

  claim if is_plainly_stated(phrase, sentence, context)
      and phrase.meaning.topic is some(topic)
      and phrase.meaning.tone is some(tone) {
    result is some(it) and it.topic == topic and it.tone() == tone and not it.is_conceded
  }

  clause = grammar.clause_around(context.roles, phrase.start)
  topic = try topic_of(phrase, clause, context)
  verdict = match phrase.meaning.tone {
    some(:praise) => negation.judge_praise(context, phrase)
    some(:complaint) => match negation.judge_complaint(context, phrase) {
      :complaint if hides_denied_praise(phrase, context, index) => :denied_praise
      other => other
    }
    none => if is_missing(phrase, clause, context) { :missing } else { :named }
  }

  obstacle = if verdict.tone == :praise {
    stops.obstacle_to(phrase, sentence, context)
  } else {
    none
  }

  is_conceded = grammar.is_conceded(context.roles, clause)
  is_about_a_room =
    context.words[clause.start..clause.end].any(word => word.key is "room" | "rooms" | "room's")
  Finding { topic, phrase, verdict, obstacle, is_conceded, is_about_a_room }
}

pub fn read_review(text: Str, index: Index) -> List<Reading> {
  claim are_readings_of(result, text, index)

  sentences.find(text).map(sentence => read_sentence(sentence, index))
}

// One reading for each of the review's sentences, in order.
pub spec fn are_readings_of(readings: [Reading], review: Str, index: Index) -> Bool {
  opaque

  found = sentences.find(review)
  readings.size == found.size
    and every at, reading in readings { is_reading_of(reading, found[at], index) }
}

pub spec fn is_reading_of(reading: Reading, sentence: Sentence, index: Index) -> Bool {
  reading.sentence == sentence
    and reading.context.words == words.split(sentence.text)
    and reading.context.matches == index.search(reading.context.words)
    and reading.context.is_question == sentence.text.has('?')
}

// An opinion such as "great" is about the nearest topic that its clause names. If there's none, it
// may go on from an earlier clause, as in "the bed looked lovely but was hard".
fn topic_of(phrase: Match, clause: Clause, context: Context) -> Topic? {
  if phrase.meaning.topic is not none or phrase.meaning.tone is none { return phrase.meaning.topic }

  subjects = context.matches.filter(it => it.meaning.topic is not none and it.meaning.tone is none)
  nearby = subjects.filter(it => clause.start <= it.start < clause.end)
  if nearby.min_by(it => distance(phrase, it)) is some(subject) { return subject.meaning.topic }
  if has_own_subject(phrase, clause, context) { return none }
  (try subjects.last_where(it => it.end <= clause.start)).meaning.topic
}

// A tie goes to the subject that follows, since that's where an adjective's noun is.
fn distance(opinion: Match, subject: Match) -> (Int, Bool) {
  is_before = subject.start < opinion.start
  (if is_before { opinion.start - subject.end } else { subject.start - opinion.end }, is_before)
}

const prepositions: List<Text> = ["in", "on", "by", "for", "with", "after", "every", "enough", "as"]

// "The staff were great" and "great location" are about something that isn't a topic.
fn has_own_subject(phrase: Match, clause: Clause, context: Context) -> Bool {
  is_followed_by_noun = phrase.end < clause.end
    and context.roles[phrase.end] == :plain
    and not prepositions.has(context.words[phrase.end].key)
  is_followed_by_noun or context.roles[clause.start..phrase.start].has(:plain)
}

// "Never quiet" is still denied praise if the traveler lists it whole as a complaint.
fn hides_denied_praise(complaint: Match, context: Context, index: Index) -> Bool {
  inside = context.words[complaint.start..complaint.end]
  at = context.roles[complaint.start..complaint.end].find(:negator) else return false
  (index.search(inside[..at]) + index.search(inside[at + 1..])).any(
    it => it.meaning.tone == :praise
  )
}

// "There was no Wi-Fi" is a complaint, but "no Wi-Fi problems" isn't.
fn is_missing(subject: Match, clause: Clause, context: Context) -> Bool {
  subject.start > 0
    and context.words[subject.start - 1].key == "no"
    and not context.matches.any(
      it => subject.end <= it.start < clause.end and it.meaning.tone is not none
    )
}

// Whether it has one of the topic's phrases or names.
pub fn Reading.mentions(self, topic: Topic) -> Bool {
  @context.matches.any(it => it.meaning.topic == topic)
}

// A conceded opinion only gives way to another on the same topic. So "a comfy bed but a weak
// shower" still praises the bed.
pub fn Reading.is_outweighed(self, finding: Finding) -> Bool {
  // Only another complaint, or praise of the room, can take a complaint's place.
  claim if @findings.has(finding) and finding.tone() == :complaint {
    result == (gives_way_to_complaint(finding, self) or gives_way_to_praise(finding, self))
  }

  finding.is_conceded
    and @findings.any(
      it => it.topic == finding.topic and not it.is_conceded and outweighs(it, finding)
    )
}

fn outweighs(main: Finding, conceded: Finding) -> Bool {
  side = conceded.tone() else return false
  if conceded.verdict == :denied_praise or not has_weight(main.obstacle, side) { return false }

  // Silent rooms answer a noisy street, but a peaceful garden doesn't answer a noisy room.
  if side == :complaint and main.verdict.tone == :praise {
    return main.is_about_a_room and not conceded.is_about_a_room
  }

  main.verdict.tone is not none
}

// Whether the main point, with this obstacle to it, still weighs against a conceded opinion.
table has_weight(obstacle: Obstacle?, conceded: Tone) -> Bool {
  none                      | _       => true
  // A question on the next line costs the guest their praise, but doesn't make them a complainer.
  some(:adjoining_question) | _       => true
  // "Quiet by day, but a peaceful night is impossible here" doesn't leave the vote to "quiet".
  some(:negative(_))        | :praise => true
  _                         | _       => false
}

pub fn Reading.stance(self, topic: Topic) -> Stance {
  claim if result.praises() {
    @findings.any(it => it.topic == topic and it.tone() == :praise)
  }

  claim if result.complains() {
    @findings.any(it => it.topic == topic and it.tone() == :complaint)
  }

  claim if result.praises() {
    rulebook_stops.has_clear_praise(@context.words, @context.matches, topic)
      and not @context.is_question
      and not @sentence.adjoins_question
  }

  // A complaint that was found counts just when it doesn't give way to praise of the room.
  claim result.complains() == any it in @findings {
    it.topic == topic and it.tone() == :complaint and not gives_way_to_praise(it, self)
  }

  // Praise in the main clause always counts, so with such a complaint the sentence goes both ways.
  claim every it in @findings {
    if it.topic == topic and it.tone() == :praise and not it.is_conceded { result.praises() }
  }

  // A reader that took no side would keep the claims above, but not these.
  claim if plainly_says(self, topic, :praise) { result.praises() }
  claim if plainly_says(self, topic, :complaint) { result.complains() }

  stances.combine(@findings.map(finding => @stance_of(finding, topic)))
}

// "The street is noisy, but the rooms are silent."
spec fn gives_way_to_praise(complaint: Finding, reading: Reading) -> Bool {
  complaint.is_conceded
    and complaint.verdict != :denied_praise
    and not rulebook.is_about_a_room(complaint.phrase, reading.context.words)
    and any praise in reading.findings {
      praise.topic == complaint.topic
        and praise.verdict.tone == :praise
        and praise.obstacle is none | some(:adjoining_question)
        and not praise.is_conceded
        and rulebook.is_about_a_room(praise.phrase, reading.context.words)
    }
}

// "It was noisy by day, but a racket at night."
spec fn gives_way_to_complaint(complaint: Finding, reading: Reading) -> Bool {
  complaint.is_conceded and complaint.verdict != :denied_praise and any other in reading.findings {
    other.topic == complaint.topic and other.tone() == :complaint and not other.is_conceded
  }
}

fn Reading.stance_of(self, finding: Finding, topic: Topic) -> Stance {
  if finding.topic != topic or @is_outweighed(finding) { return :neutral }
  match finding.tone() {
    some(:praise) => :praise
    some(:complaint) => :complaint
    none => :neutral
  }
}
