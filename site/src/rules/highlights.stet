// Shows the reader's work, by marking the words that each finding rests on.
import ./grammar { Role }
import ./reader { Finding, Reading }
import ./topics { Topic }

pub type Mark = plain | subject | praise | complaint | set_aside

pub data Piece { text: Text, mark: Mark }

// Cuts the sentence into pieces, and marks those that bear on these topics.
pub fn pieces(reading: Reading, about: [Topic]) -> List<Piece> {
  var found = List<Piece>(), done: Size = 0
  for finding in reading.findings {
    if not about.has(finding.topic) { continue }

    // Two findings can share a negator, as in "neither clean nor quiet", and the first keeps it.
    (from, to) = extent(reading, finding)
    start = max(from, done)
    if start >= to { continue }
    found.push(Piece { text: reading.sentence.text[done..start], mark: :plain })
    found.push(Piece { text: reading.sentence.text[start..to], mark: mark_of(reading, finding) })
    done = to
  }

  found.push(Piece { text: reading.sentence.text[done..], mark: :plain })
  found.filter(piece => not piece.text.is_empty())
}

fn mark_of(reading: Reading, finding: Finding) -> Mark {
  if finding.verdict == :named { return :subject }
  if reading.is_outweighed(finding) { return :set_aside }
  match finding.verdict.tone {
    some(:praise) => :praise
    some(:complaint) => :complaint
    none => :set_aside
  }
}

// The bytes of a finding's phrase, stretched to take in the word that qualifies it.
fn extent(reading: Reading, finding: Finding) -> (Size, Size) {
  roles = reading.context.roles
  clause = grammar.clause_around(roles, finding.phrase.start)
  var start = finding.phrase.start, end = finding.phrase.end
  if qualifier_of(finding) is some(qualifier) {
    if roles[clause.start..start].find_last(qualifier) is some(at) {
      start = clause.start + at
    } else if roles[start..clause.end].find(qualifier) is some(at) {
      end = max(end, start + at + 1)
    }
  }

  (reading.context.words[start].from, reading.context.words[end - 1].to)
}

fn qualifier_of(finding: Finding) -> Role? {
  // The negator that stopped it may be far away, so `explain` names that one instead.
  if finding.stopped_by is not none and finding.phrase.meaning.tone == :praise { return none }

  match finding.verdict {
    :denied_praise | :denied_complaint | :missing | :unclear => :negator
    :doubted => :doubt
    :wished | :questioned => if finding.phrase.meaning.tone == :complaint { :negator } else { none }
    :praise | :complaint | :named => none
  }
}

// Says in a sentence what the reader made of a finding.
pub fn explain(reading: Reading, finding: Finding) -> Text {
  (from, to) = extent(reading, finding)
  is_outweighed = finding.verdict.tone is not none and reading.is_outweighed(finding)
  why = if is_outweighed {
    "gives way to the sentence's main point"
  } else if finding.stopped_by is some(at) {
    word = reading.context.words[at]
    side = if at < finding.phrase.start { "before" } else { "after" }
    "may be denied by the negative “{reading.sentence.text[word.from..word.to]}” {side} it, so it doesn't count"
  } else {
    finding.verdict.explanation
  }

  "“{reading.sentence.text[from..to]}” {why}."
}
