// How a review is typed mustn't change what it says. These tests go from a whole review's text to
// its votes.
import unicode
import ./fixtures { starter_index }
import ./reader
import ./rulebook
import ./sentences
import ./trying { complaints, is_favorable, praises, votes }

test "a word is read though an emoji touches it" {
  for review in ["☹️Never quiet.", "Hated it ☹️never quiet.", "⚠️Not quiet.", "⚠️Noisy room."] {
    expect votes(review) == "noise complaint"
  }

  expect votes("‼️Not clean.") == "cleanliness complaint"
  expect votes("❤️Quiet room.") == "noise praise"
}

// Every character that has this Unicode property.
fn all_with(property: Str) -> List<Text> {
  var found = List<Text>()
  for range in (unicode.property_ranges(property) else panic("it's unknown")).chunks(2) {
    for code in range[0]..=range[1] { found.push("{Char.of(code) else continue}") }
  }

  found
}

// Each form that an emoji takes: bare, with either selector, with a skin tone, joined to another,
// a keycap, and a flag.
const emoji: List<Text> = [
  all_with("Emoji")
    .filter(it => it.size > 1)
    .flat_map(it => [it, "{it}\u{fe0f}", "{it}\u{fe0e}", "{it}🏽", "{it}\u{200d}♀\u{fe0f}"]),
  "0123456789#*".char_list().flat_map(c => ["{c}\u{fe0f}\u{20e3}", "{c}\u{20e3}"]),
  ["🇫🇷", "🏴\u{e0067}\u{e0062}\u{e0077}\u{e006c}\u{e0073}\u{e007f}"],
].flatten()

test "no emoji hides a word that it touches, on either side" {
  for it in emoji {
    expect votes("{it}Never{it}quiet{it}") == "noise complaint"
    expect votes("It{it}wasn't{it}clean{it}, {it}comfy{it}.") == "cleanliness complaint"
    expect votes("{it}Lumpy{it}, {it}quiet{it}") == "noise praise, beds complaint"
  }
}

test "a negative is read with its apostrophe one letter early" {
  expect votes("It was'nt quiet.") == "noise complaint"
  expect votes("The room is'nt clean.") == "cleanliness complaint"
  expect votes("The wifi did'nt work.") == "wifi complaint"
  expect votes("It was'nt noisy.") == "noise praise"
}

test "praise doesn't count where it runs into or out of a question" {
  review = each(
    "Would I go back? no, it was never\nquiet.",
    "Was it quiet\nat night? No.",
    "Was it quiet\nenough to sleep\nat night? No.",
    "How could anyone call this place quiet\nwith a bar downstairs?",
    "Was it quiet at 3 a.m. Sunday? No.",
    "Very quiet room\nWould I go back? Yes.",
  )
  expect votes(review) == ""
}

test "a question leaves alone the praise that a stop parts from it, and any complaint" {
  expect votes("Very quiet room.\nWould I go back? Yes.") == "noise praise"
  expect votes("Would I go back?\nVery quiet room.") == "noise praise"
  expect votes("Very quiet room\n\nWould I go back? Yes.") == "noise praise"
  expect votes("The bar was loud\nWhy did we book?") == "noise complaint"
  expect votes("It was never quiet\nWhy did we book?") == "noise complaint"
}

// None of these is in favor of what's put for its "_".
const unfavorable: List<Text> = [
  "It was never _.",
  "It was never, ever _. Why did we book?",
  "Would I go back? no, it was never _ at night.",
  "Why book? it was not once, day or night, _.",
  "Was it _ enough at night? No.",
  "How could anyone call this _ with a bar downstairs?",
  "Was it _ at 3 a.m. Sunday, or on Park Ave. Monday? No.",
  "Was it _... Or was it... What do you think?",
]

test "no way of wrapping its lines makes praise of a question or a denial" {
  template = each(unfavorable)
  parts = template.words().list()
  for praise in praises {
    for breaks in 0..(1 << (parts.size - 1)) {
      var review = ""
      for at, part in parts {
        review.add(part.replace("_", praise))
        review.add(if (breaks >> at) & 1 == 1 { "\n" } else { " " })
      }

      expect not is_favorable(review)
    }
  }
}

test "a question on the next line changes no complaint" {
  for it in [
    "The street is noisy, but the rooms are silent",
    "The room was noisy, but the garden was peaceful",
    "Quiet by day but loud at night",
    "No Wi-Fi, and never clean",
  ] {
    expect complaints("{it}\nWhy not?") == complaints(it)
    expect complaints("Why not? we say\n{it}") == complaints(it)
  }
}

test "a sentence ends at its stop, with any space after it or none" {
  for review in [
    "The room was not big.\u{a0}It was very quiet.",
    "The room was not big.It was very quiet.",
    "No complaints!😊 Very quiet room.",
  ] {
    expect votes(review) == "noise praise"
  }

  expect votes("It was never quiet.\u{a0}Why did we book? Peaceful garden.") == "noise mixed"
  expect votes("The wifi was not good.The room was quiet.") == "noise praise, wifi complaint"
}

test "a stop with no space after it hides no negative where the sentence goes on" {
  review = each(
    "Never.Ever.Quiet.",
    "Not even St.Mary's was quiet.",
    "Not even booking.com calls it quiet.",
    "Not one night at 3 A.M. here was quiet.",
    "IT WASN.T QUIET.",
  )
  expect votes(review) == "noise complaint"
}

// Short pieces with all the kinds of stop, space and mark that the reader tells apart.
const pieces: List<Text> = [
  "It was never", "Not big.", "It was quiet.", "quiet", "Why book?", "No noise!", "Not really.",
  "Never.", "Ever.", "Quiet.", "St.", "Mary's was clean.", "Room No. 5", "At 3 a.m.", "Well...",
  "“Comfy.”", "No view - lumpy", "Far from", "It wasn t", "Élan.", "😊", "☹️ Loud.", "ℹ️", "1️⃣",
  "\n", "\n \n",
]

type Picks = List<u8> where it.size <= 12

fn picked(picks: Picks) -> List<Text> { picks.map(pick => pieces[pick % pieces.size]) }

// All that's read in each sentence, apart from where in it each word is.
fn as_read(review: Str) -> List<(List<(Text, Bool, Bool)>, Bool, Bool)> {
  reader.read_review(review, starter_index).map(
    it => (
      it.context.words.map(word => (word.key, word.is_set_off, word.is_wrapped)),
      it.context.is_question,
      it.context.adjoins_question,
    )
  )
}

const spaces: List<Text> = all_with("White_Space").filter(it => it != "\n")
  + ["\u{200b}", "\u{200c}", "\u{200d}", "\u{2060}", "\u{feff}"]

test "every kind of space is read as a plain one" (picks: Picks) {
  plain = picked(picks).join(" ")
  for space in spaces { expect as_read(plain.replace(" ", space)) == as_read(plain) }
}

test "a stop before a capital or an emoji is read the same with no space" (picks: Picks) {
  var tight = ""
  for piece in picked(picks) {
    is_needless = tight.bytes.last() is some('.' | '!' | '?') and piece[0] is not 'q' | '\n'
    tight.add(if is_needless and not piece.starts_with("“") { piece } else { " {piece}" })
  }

  expect as_read(tight) == as_read(picked(picks).join(" "))

  // The space that's read there isn't put into the guest's mouth.
  written = tight.lines().map(line => Text(line.trim())).join("\n").replace("  ", " ")
  for sentence in sentences.split(tight) { expect written.contains(sentence) }
}

test "every emoji ends a sentence straight after a stop" {
  for it in emoji { expect votes("Not big!{it}Quiet.") == "noise praise" }
}

test "an emoji after a stop, or a line break in a negative, doesn't free the praise" {
  for review in [
    "It was never!😊 quiet.",
    "Never.😊 Ever.😊 Quiet.",
    "It was far\nfrom quiet.",
    "It was anything\nbut quiet.",
  ] {
    expect votes(review) == "noise complaint"
  }

  expect votes("Never.😊\nEver.😊\nQuiet.") == ""
  expect votes("Quiet.😊\nNot really.") == ""
  expect votes("Loved everything\nbut noisy.") == ""
  expect votes("Loved everything\nBut noisy.") == "noise complaint"
  expect votes("No complaints!😊 very quiet room.") == "noise praise"
}

// Denied praise, with each negative and each mark that the reader sees through.
const denials: List<Text> = rulebook.negatives.map(negative => "It was {negative} quiet.") + [
  "It was never, ever quiet.",
  "It was never... Quiet.",
  "It was never. quiet.",
  "It was never! quiet.",
  "Never. Ever. Quiet.",
  "Quiet. Not really.",
  "Quiet it was not.",
  "Would I go back? no, it was never quiet.",
  "Would I go back? no, it was never. quiet.",
]

// What may be typed in place of a space. An "@" is an emoji.
const gaps: List<Text> = [
  " ",
  "\u{a0}",
  "\u{200b}",
  "\n",
  "\r\n",
  " \n ",
  "@",
  "@ ",
  " @",
  " @ ",
  "@\n",
  "\n@",
  " @ @\u{a0}\n",
]

test "no emoji, space or single line break turns denied praise into praise" (picks: [u8; 9]) {
  for denial in denials {
    for emoji_in_gap in ["😊", "☹️", "ℹ️", "1️⃣"] {
      var review = ""
      for at, part in denial.words().list() {
        review.add(gaps[picks[at] % gaps.size].replace("@", emoji_in_gap) + part)
      }

      expect not is_favorable(review)
    }
  }
}

test "a wish doesn't vote, however it's put" {
  review = each(
    "It could've been quieter.",
    "It should've been quiet.",
    "I would've liked a quieter room.",
    "I'd have liked a quieter room.",
    "A quiet room would have been nice.",
    "A quiet room would've been nice.",
    "Clean towels would be nice.",
    "Fast wifi would have helped.",
    "Less noise would be nice.",
  )
  expect votes(review) == ""
}

test "a wish leaves alone the praise in another clause, and a complaint before it" {
  expect votes("Very quiet room, and I would be glad to return.") == "noise praise"
  expect votes("The noise would have been bearable with a fan.") == "noise complaint"
  expect votes("We would've stayed longer but it was never quiet.") == "noise complaint"
  expect votes("Never quiet would be a fair summary.") == "noise complaint"
}

test "no praise counts with a wish later in its clause" {
  wish = each("would be", "would have been", "would've been", "WOULD BE")
  for praise in praises {
    expect is_favorable("{praise} for two, and it {wish} nice to return.")
    expect not is_favorable("{praise} for two {wish} nice.")
    expect not is_favorable("Clean and silent {praise} {wish} nice.")
  }
}

test "the limits that README.md gives for wishes are real" {
  for review in [
    "A quiet, clean room would be nice.",
    "A quiet room and a view would be nice.",
    "A quiet room\nwould be nice.",
    "A quiet room would\nbe nice.",
    "A quiet room would help.",
    "A quiet room would really be nice.",
    "A quiet room could have helped.",
    "I'd be happier with a quiet room.",
  ] {
    expect votes(review) == "noise praise"
  }

  expect votes("A quiet room that I would be glad to book again.") == ""
  expect votes("It was noisy, but a quiet room would be nice.") == "noise complaint"
}

test "the No of a room's number is no negative, and its stop ends nothing" {
  review = "Room No.5 was'nt quiet.Comfy bed."
  expect sentences.split(review) == ["Room No.5 was'nt quiet.", "Comfy bed."]
  expect votes(review) == "noise complaint, beds praise"
  expect votes("Room No.5 was quiet.") == "noise praise"
}

test "a negative with a line break in it makes no praise of a complaint" {
  expect votes("It was far from noisy.") == "noise praise"
  expect votes("It was far\nfrom noisy.") == ""
  expect votes("It wasn\nt noisy.") == ""
}

test "in a review, a direction mark is a symbol and not a space" {
  expect votes("No\u{200b} noise.") == "noise praise"
  expect votes("No\u{200e} noise.") == ""
}

test "the misreadings that README.md admits to are real" {
  expect votes("Quiet it was not… just awful.") == "noise praise"
  expect votes("Everything was perfect apart from the Wi-Fi.") == "wifi praise"
  expect votes("Is there no Wi-Fi?") == "wifi complaint"
  expect votes("The room was dust-free.") == "cleanliness complaint"
  expect votes("Was it noisy? No, it was quiet.") == ""
}
