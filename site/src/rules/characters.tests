import ./fixtures { starter_index }
import ./reader
import ./rulebook
import ./sentences
import ./trying { is_favorable, votes }

test "a word is read though an emoji touches it" {
  for review in ["☹️Never quiet.", "Hated it ☹️never quiet.", "⚠️Not quiet.", "⚠️Noisy room."] {
    expect votes(review) == "noise complaint"
  }

  expect votes("‼️Not clean.") == "cleanliness complaint"
  expect votes("❤️Quiet room.") == "noise praise"
}

// Every character that has this Unicode property.
fn all_with(property: Str) -> List<Text> {
  var found = List<Text>()
  for range in (unicode.property_ranges(property) else panic("it's unknown")).chunks(2) {
    for code in range[0]..=range[1] { found.push("{Char.of(code) else continue}") }
  }

  found
}

// Each form that an emoji takes: bare, with either selector, with a skin tone, joined to another,
// a keycap, and a flag.
const emoji: List<Text> = [
  all_with("Emoji")
    .filter(it => it.size > 1)
    .flat_map(it => [it, "{it}\u{fe0f}", "{it}\u{fe0e}", "{it}🏽", "{it}\u{200d}♀\u{fe0f}"]),
  "0123456789#*".char_list().flat_map(c => ["{c}\u{fe0f}\u{20e3}", "{c}\u{20e3}"]),
  ["🇫🇷", "🏴\u{e0067}\u{e0062}\u{e0077}\u{e006c}\u{e0073}\u{e007f}"],
].flatten()

test "no emoji hides a word that it touches, on either side" {
  for it in emoji {
    expect votes("{it}Never{it}quiet{it}") == "noise complaint"
    expect votes("It{it}wasn't{it}clean{it}, {it}comfy{it}.") == "cleanliness complaint"
    expect votes("{it}Lumpy{it}, {it}quiet{it}") == "noise praise, beds complaint"
  }
}

test "every emoji ends a sentence straight after a stop" {
  for it in emoji { expect votes("Not big!{it}Quiet.") == "noise praise" }
}

test "an emoji after a stop, or a line break in a negative, doesn't free the praise" {
  for review in [
    "It was never!😊 quiet.",
    "Never.😊 Ever.😊 Quiet.",
    "It was far\nfrom quiet.",
    "It was anything\nbut quiet.",
  ] {
    expect votes(review) == "noise complaint"
  }

  expect votes("Never.😊\nEver.😊\nQuiet.") == ""
  expect votes("Quiet.😊\nNot really.") == ""
  expect votes("Loved everything\nbut noisy.") == ""
  expect votes("Loved everything\nBut noisy.") == "noise complaint"
  expect votes("No complaints!😊 very quiet room.") == "noise praise"
}

// Denied praise, with each negative and each mark that the reader sees through.
const denials: List<Text> = rulebook.negatives.map(negative => "It was {negative} quiet.") + [
  "It was never, ever quiet.",
  "It was never... Quiet.",
  "It was never. quiet.",
  "It was never! quiet.",
  "Never. Ever. Quiet.",
  "Quiet. Not really.",
  "Quiet it was not.",
  "Would I go back? no, it was never quiet.",
  "Would I go back? no, it was never. quiet.",
]

// What may be typed in place of a space. An "@" is an emoji.
const gaps: List<Text> = [
  " ",
  "\u{a0}",
  "\u{200b}",
  "\n",
  "\r\n",
  " \n ",
  "@",
  "@ ",
  " @",
  " @ ",
  "@\n",
  "\n@",
  " @ @\u{a0}\n",
]

test "no emoji, space or single line break turns denied praise into praise" (picks: [u8; 9]) {
  for denial in denials {
    for emoji_in_gap in ["😊", "☹️", "ℹ️", "1️⃣"] {
      var review = ""
      for at, part in denial.words().list() {
        review.add(gaps[picks[at] % gaps.size].replace("@", emoji_in_gap) + part)
      }

      expect not is_favorable(review)
    }
  }
}

test "in a review, a direction mark is a symbol and not a space" {
  expect votes("No\u{200b} noise.") == "noise praise"
  expect votes("No\u{200e} noise.") == ""
}

// Short pieces with all the kinds of stop, space and mark that the reader tells apart.
const pieces: List<Text> = [
  "It was never", "Not big.", "It was quiet.", "quiet", "Why book?", "No noise!", "Not really.",
  "Never.", "Ever.", "Quiet.", "St.", "Mary's was clean.", "Room No. 5", "At 3 a.m.", "Well...",
  "“Comfy.”", "No view - lumpy", "Far from", "It wasn t", "Élan.", "😊", "☹️ Loud.", "ℹ️", "1️⃣",
  "\n", "\n \n",
]

type Picks = List<u8> where it.size <= 12

fn picked(picks: Picks) -> List<Text> { picks.map(pick => pieces[pick % pieces.size]) }

// All that's read in each sentence, apart from where in it each word is.
fn as_read(review: Str) -> List<(List<(Text, Bool, Bool)>, Bool, Bool)> {
  reader.read_review(review, starter_index).map(
    it => (
      it.context.words.map(word => (word.key, word.is_set_off, word.is_wrapped)),
      it.context.is_question,
      it.sentence.adjoins_question,
    )
  )
}

const spaces: List<Text> = all_with("White_Space").filter(it => it != "\n")
  + ["\u{200b}", "\u{200c}", "\u{200d}", "\u{2060}", "\u{feff}"]

test "every kind of space is read as a plain one" (picks: Picks) {
  plain = picked(picks).join(" ")
  for space in spaces { expect as_read(plain.replace(" ", space)) == as_read(plain) }
}

test "a stop before a capital or an emoji is read the same with no space" (picks: Picks) {
  var tight = ""
  for piece in picked(picks) {
    is_needless = tight.bytes.last() is some('.' | '!' | '?') and piece[0] is not 'q' | '\n'
    tight.add(if is_needless and not piece.starts_with("“") { piece } else { " {piece}" })
  }

  expect as_read(tight) == as_read(picked(picks).join(" "))

  // The space that's read there isn't put into the guest's mouth.
  written = tight.lines().map(line => Text(line.trim())).join("\n").replace("  ", " ")
  for sentence in sentences.split(tight) { expect written.contains(sentence) }
}
