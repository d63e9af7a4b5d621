// Reads one sentence: which topics it's about, and where it stands on each.
import ./grammar { Clause, Role }
import ./negation { Context, Verdict }
import ./phrases { Index, Match }
import ./rulebook
import ./rulebook_stops
import ./stances { Stance }
import ./stops
import ./topics { Topic }
import ./words { Word }

// What one phrase says about one topic. If it would have been praise but for a negator, it's
// unclear, and `stopped_by` is that word's position.
pub data Finding {
  topic: Topic,
  phrase: Match,
  verdict: Verdict,
  stopped_by: Size?,
  is_conceded: Bool,
}

pub type Reading {
  pub readonly text: Text,
  pub readonly context: Context,
  pub readonly findings: List<Finding>,
}
  claim every finding in @findings { finding.phrase.end <= @context.words.size }

  // "Never quiet" can't count as praise, whatever the phrase list holds.
  claim every finding in @findings {
    if finding.verdict.tone == :praise { rulebook.reads_as_praise(finding.phrase, @context.words) }
  }

  // Praise that a negative stops never counts, whatever the phrase list holds.
  claim every finding in @findings {
    if finding.verdict.tone == :praise {
      rulebook_stops.is_clear(finding.phrase, @context.words, @context.matches)
    }
  }

  // Stopped praise counts for neither side, and there's a negator to show for it.
  claim every finding in @findings {
    if finding.stopped_by is some(at) {
      finding.verdict.tone is none and rulebook.is_negative(@context.words, at)
    }
  }

pub fn read_sentence(text: Str, index: Index) -> Reading {
  claim result.text == text

  context = Context(text, index)
  var findings = List<Finding>()
  for phrase in context.matches {
    clause = grammar.clause_around(context.roles, phrase.start)
    topic = topic_of(phrase, clause, context) else continue
    judged = match phrase.meaning.tone {
      some(:praise) => negation.judge_praise(context, phrase)
      some(:complaint) => negation.judge_complaint(context, phrase)
      none => if is_missing(phrase, clause, context) { :missing } else { :named }
    }

    stopped_by = if judged.tone == :praise { stops.find(phrase, context) } else { none }
    verdict = if stopped_by is none { judged } else { :unclear }
    is_conceded = grammar.is_conceded(context.roles, clause)
    findings.push(Finding { topic, phrase, verdict, stopped_by, is_conceded })
  }

  Reading { text, context, findings }
}

pub fn read_review(text: Str, index: Index) -> List<Reading> {
  words.sentences(text).map(sentence => read_sentence(sentence, index))
}

// An opinion such as "great" is about the nearest topic that its clause names. If there's none, it
// may go on from an earlier clause, as in "the bed looked lovely but was hard".
fn topic_of(phrase: Match, clause: Clause, context: Context) -> Topic? {
  if phrase.meaning.topic is not none or phrase.meaning.tone is none { return phrase.meaning.topic }

  subjects = context.matches.filter(it => it.meaning.topic is not none and it.meaning.tone is none)
  nearby = subjects.filter(it => clause.start <= it.start < clause.end)
  if nearby.min_by(it => distance(phrase, it)) is some(subject) { return subject.meaning.topic }
  if has_own_subject(phrase, clause, context) { return none }
  (try subjects.last_where(it => it.end <= clause.start)).meaning.topic
}

// A tie goes to the subject that follows, since that's where an adjective's noun is.
fn distance(opinion: Match, subject: Match) -> (Int, Bool) {
  is_before = subject.start < opinion.start
  (if is_before { opinion.start - subject.end } else { subject.start - opinion.end }, is_before)
}

const prepositions: List<Text> = ["in", "on", "by", "for", "with", "after", "every", "enough", "as"]

// "The staff were great" and "great location" are about something that isn't a topic.
fn has_own_subject(phrase: Match, clause: Clause, context: Context) -> Bool {
  is_followed_by_noun = phrase.end < clause.end
    and context.roles[phrase.end] == :plain
    and not prepositions.has(context.words[phrase.end].key)
  is_followed_by_noun or context.roles[clause.start..phrase.start].has(:plain)
}

// "There was no Wi-Fi" is a complaint, but "no Wi-Fi problems" isn't.
fn is_missing(subject: Match, clause: Clause, context: Context) -> Bool {
  subject.start > 0
    and context.words[subject.start - 1].key == "no"
    and not context.matches.any(
      it => subject.end <= it.start < clause.end and it.meaning.tone is not none
    )
}

pub fn Reading.mentions(self, topic: Topic) -> Bool { @findings.any(it => it.topic == topic) }

// A conceded opinion only gives way to another on the same topic. So "a comfy bed but a weak
// shower" still praises the bed.
pub fn Reading.is_outweighed(self, finding: Finding) -> Bool {
  // Stopped praise can't help a hotel by canceling a complaint.
  claim if result and finding.verdict.tone == :complaint {
    @findings.any(it => it.topic == finding.topic and not it.is_conceded and it.stopped_by is none)
  }

  finding.is_conceded
    and @findings.any(
      it => it.topic == finding.topic and not it.is_conceded and outweighs(it, finding)
    )
}

// Stopped praise doesn't leave the vote to conceded praise, as it would in "quiet by day, but a
// peaceful night is impossible here".
fn outweighs(main: Finding, conceded: Finding) -> Bool {
  main.verdict.tone is not none
    or (main.stopped_by is not none and conceded.verdict.tone == :praise)
}

pub fn Reading.stance(self, topic: Topic) -> Stance {
  claim if result.praises() {
    @findings.any(it => it.topic == topic and it.verdict.tone == :praise)
  }

  claim if result.complains() {
    @findings.any(it => it.topic == topic and it.verdict.tone == :complaint)
  }

  stances.combine(@findings.map(finding => @stance_of(finding, topic)))
}

fn Reading.stance_of(self, finding: Finding, topic: Topic) -> Stance {
  if finding.topic != topic or @is_outweighed(finding) { return :neutral }
  match finding.verdict.tone {
    some(:praise) => :praise
    some(:complaint) => :complaint
    none => :neutral
  }
}
