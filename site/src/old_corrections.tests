// Corrections that were saved when a sentence only ended before a plain space.
import json
import test_tabs { BrowserTab, css, open_blank_tab, role }
import ./acting { paste }
import ./reading_back { listed_corrections, summaries }
import ./rules/collections
import ./rules/corrections { Correction, Corrections, Spot }
import ./rules/sentences
import ./rules/stances { Stance }

// What that page saved for Harbor View, whose one review had these corrections on noise, and for
// Bell, which had none.
fn saved_before(review: Str, corrected: [(Text, Stance)]) -> Text {
  made = Map.of(corrected, it => (Spot { review_id: -1, sentence: it.0, topic: :noise }, it.1))
  `{"hotels":[[1,{"name":"Harbor View","price":120,"area":""}],`
    + `[2,{"name":"Bell","price":90,"area":""}]],"guestbook":{"reviews":[[`
    + `{"hotel":1,"date":"2026-11-03","guest":"maria"},`
    + `{"id":-1,"guest":"Maria","date":"2026-11-03","text":`
    + json.encode(Text(review))
    + `}]],"corrections":`
    + json.encode(Corrections { stances: made })
    + `,"last_id":-1},"last_hotel":2}`
}

fn open_on(saved: Str) -> BrowserTab {
  tab = open_blank_tab()
  tab.store(:local, "hotels", saved)
  tab.store(:local, "wishes", `{"chosen_set":"mine"}`)
  tab.visit("/")
  tab
}

const brass_band = "Wonderfully quiet.If you like a brass band."
const one_for = "Only 1 of the 3 votes needed: 1 for, 0 against"
const one_against = "Only 1 of the 3 votes needed: 0 for, 1 against"

test "a corrected sentence that's now two passes its correction to both" with test_tabs {
  saved = saved_before(brass_band, [(brass_band, :complaint)])
  tab = open_on(saved)
  expect tab.count(role(:alert)) == 0 and tab.stored(:local, "hotels") == saved
  expect summaries(tab, "my-1") == [one_against]
  expect listed_corrections()
    == ["If you like a brass band. Complaint", "Wonderfully quiet. Complaint"]

  tab.click("Corrections 2")
  tab.click("Remove the correction on Noise: Wonderfully quiet.")
  tab.reload()
  expect listed_corrections() == ["If you like a brass band. Complaint"]
  tab.click("Remove the correction on Noise: If you like a brass band.")
  tab.visit("/")
  tab.reload()
  expect summaries(tab, "my-1") == [one_for] and listed_corrections() == []
}

test "such corrections outlast Undo, and a longer text for their review" with test_tabs {
  tab = open_on(saved_before(brass_band, [(brass_band, :complaint)]))
  paste(tab, "2026-11-03 Maria\n{brass_band} Comfy bed.")
  expect summaries(tab, "my-1") == [one_against] and listed_corrections().size == 2
  tab.click("Undo")
  tab.reload()
  expect summaries(tab, "my-1") == [one_against] and listed_corrections().size == 2
}

test "such corrections go along when their review is moved to another hotel" with test_tabs {
  tab = open_on(saved_before(brass_band, [(brass_band, :complaint)]))
  tab.visit("/?hotel=my-1&topic=all")
  tab.click("Edit the review by Maria, Nov 3, 2026")
  tab.type("Hotel", "Bell")
  for control in ["Save", "Close"] { tab.click(control) }
  tab.reload()
  expect summaries(tab, "my-2") == [one_against]
  tab.click("Corrections 2")
  expect tab.texts(css("main q")) == ["If you like a brass band.", "Wonderfully quiet."]
  expect tab.texts(css("main .source")) == List.filled(2, Text("Bell · Maria, Nov 2026"))
}

// Paragraphs that are cut as they were, into more, into fewer, or elsewhere, and that have each
// other's sentences in them. Each sentence that they had comes with those that now hold its words.
const paragraphs: List<List<(Text, List<Text>)>> = [
  [("Quiet.", ["Quiet."])],
  [("Quiet. Not really.", ["Quiet. Not really."])],
  [("Quiet.Loud.", ["Quiet.", "Loud."])],
  [("Never Quiet.Loud.", ["Never Quiet.", "Loud."])],
  [("Calm.\u{a0}Dim.\u{a0}", ["Calm.", "Dim."])],
  [("Quiet.", ["Quiet. It was'nt."]), ("It was'nt.", ["Quiet. It was'nt."])],
  [("Calm.", ["Calm. Not really."]), ("Not really.Dim.", ["Calm. Not really.", "Dim."])],
  [("Calm.", ["Calm. ☹️Never."]), ("☹️Never.", ["Calm. ☹️Never."])],
  [("Silent!☹️", ["Silent!"])],
  [("😡!👎", ["😡!", "👎"])],
]

type Picks = List<u8> where 1 <= it.size <= 12

test "each sentence takes the corrections of all whose words it holds" (
  picks: Picks,
  said: [Stance?; 16],
) {
  chosen = picks.map(pick => paragraphs[pick % paragraphs.size])
  review = chosen.map(it => it.map(((was, _)) => was).join(" ")).join("\n\n")
  var corrected = Map<Text, Stance?>(), landed = Map<Text, List<Stance>>()
  for (was, holders) in chosen.flatten() {
    next = said[corrected.size]
    stance = corrected.get_or_insert(was, next) else continue
    for holder in holders { landed.get_or_insert(holder, []).push(stance) }
  }

  made = corrected.map((was, stance) => (was, stance)).filter_map(it => (it.0, try it.1))
  var mine = collections.load(saved_before(review, made)) else panic("it couldn't be read")
  expect mine.guestbook.corrections.stances
      .map((spot, stance) => (spot.sentence, stance.label))
      .sorted()
    == landed.map((holder, all) => (holder, stances.combine(all).label)).sorted()

  // They're only moved once, however often they're saved and read.
  signature = mine.guestbook.signature_of(-1) else panic("the review is gone")
  for sentence in sentences.split(review) {
    spot = Spot { review_id: -1, sentence, topic: :beds }
    step = mine.apply(:correct(signature, [Correction { spot, stance: :praise }]))
    expect collections.load(json.encode(mine)) == mine
    expect mine.undo(step) and collections.load(json.encode(mine)) == mine
  }
}
