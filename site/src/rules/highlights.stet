// Shows the reader's work, by marking the words that each finding rests on.
import ./grammar { Role }
import ./negation { Verdict }
import ./reader { Finding, Reading }
import ./topics { Topic }

pub type Mark = plain | subject | praise | complaint | set_aside

pub data Piece { text: Text, mark: Mark }

// Cuts the sentence into pieces, and marks those that bear on these topics.
pub fn pieces(reading: Reading, about: [Topic]) -> List<Piece> {
  var found = List<Piece>(), done: Size = 0
  for finding in reading.findings {
    if not about.has(finding.topic) { continue }

    // Two findings can share a negator, as in "neither clean nor quiet", and the first keeps it.
    (from, to) = extent(reading, finding)
    start = max(from, done)
    if start >= to { continue }
    found.push(Piece { text: reading.sentence.text[done..start], mark: :plain })
    found.push(Piece { text: reading.sentence.text[start..to], mark: mark_of(reading, finding) })
    done = to
  }

  found.push(Piece { text: reading.sentence.text[done..], mark: :plain })
  found.filter(piece => not piece.text.is_empty())
}

fn mark_of(reading: Reading, finding: Finding) -> Mark {
  if finding.verdict == :named { return :subject }
  if reading.is_outweighed(finding) { return :set_aside }
  match finding.tone() {
    some(:praise) => :praise
    some(:complaint) => :complaint
    none => :set_aside
  }
}

// The bytes of a finding's phrase, stretched to take in the word that qualifies it.
fn extent(reading: Reading, finding: Finding) -> (Size, Size) {
  roles = reading.context.roles
  clause = grammar.clause_around(roles, finding.phrase.start)
  var start = finding.phrase.start, end = finding.phrase.end
  if qualifier_of(finding.verdict) is some(qualifier) {
    if roles[clause.start..start].find_last(qualifier) is some(at) {
      start = clause.start + at
    } else if roles[start..clause.end].find(qualifier) is some(at) {
      end = max(end, start + at + 1)
    }
  }

  (reading.context.words[start].from, reading.context.words[end - 1].to)
}

table qualifier_of(verdict: Verdict) -> Role? {
  :denied_praise or :denied_complaint or :missing or :unclear => :negator
  :doubted_or_asked               => :doubt
  :praise or :complaint or :named => none
}

// Says in a sentence what the reader made of a finding.
pub fn explain(reading: Reading, finding: Finding) -> Text {
  (from, to) = extent(reading, finding)
  "“{reading.sentence.text[from..to]}” {reason(reading, finding)}."
}

fn reason(reading: Reading, finding: Finding) -> Text {
  if reading.is_outweighed(finding) { return "gives way to the sentence's main point" }

  obstacle = finding.obstacle else return finding.verdict.explanation
  why = match obstacle {
    :negative(at) => {
      word = reading.context.words[at]
      side = if at < finding.phrase.start { "before" } else { "after" }
      "may be denied by the negative “{reading.sentence.text[word.from..word.to]}” {side} it"
    }
    :wish => "may be only a wish, with the “would” after it"
    :adjoining_question => "may be part of the question beside it"
  }

  "{why}, so it doesn't count"
}
