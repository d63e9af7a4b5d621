import ./corrections { Spot }
import ./fixtures { hotel }

const inn = hotel([
  "Quiet by day and loud at night.",
  "Quiet. Nice staff. Thin walls. Peaceful garden.",
  "A lumpy bed.",
  "We hoped for quiet. It was noisy.",
])

// Each excerpt's review, and its sentences.
fn quoted(side: Side, corrections: Corrections = Corrections {}) -> List<Text> {
  gather(inn, :noise, corrections, Standard {})
    .excerpts(side)
    .map(
      it => "{it.ballot.review.id}: {it.quotes.map(quote => quote.reading.sentence.text).join(" ")}"
    )
}

test "each side has its own sentences, and one that goes both ways is on both" {
  expect quoted(:praise) == ["1: Quiet by day and loud at night.", "2: Quiet. Peaceful garden."]
  expect quoted(:complaint)
    == ["1: Quiet by day and loud at night.", "2: Thin walls.", "4: It was noisy."]
  expect quoted(:neither) == ["4: We hoped for quiet."]
}

test "a corrected sentence is quoted where the traveler put it" {
  var corrections = Corrections {}
  corrections.set(Spot { review_id: 2, sentence: "Thin walls.", topic: :noise }, :neutral)
  corrections.set(Spot { review_id: 3, sentence: "A lumpy bed.", topic: :noise }, :mixed)
  expect quoted(:praise, corrections).last() == "3: A lumpy bed."
  expect quoted(:complaint, corrections)
    == ["1: Quiet by day and loud at night.", "3: A lumpy bed.", "4: It was noisy."]
  expect quoted(:neither, corrections) == ["2: Thin walls.", "4: We hoped for quiet."]
}

test "a warning before a but is quoted among the complaints, and wins the hotel no place" {
  warning = "Our room was never quiet, but the garden was peaceful."
  found = gather(hotel([warning, warning, warning]), :noise, Corrections {}, Standard {})
  expect found.standing.has_complaints()
  expect found.excerpts(each(Side.praise, Side.complaint))
      .map(it => it.quotes[0].reading.sentence.text)
    == [warning, warning, warning]
}

test "a sentence isn't counted if it has a phrase or a name of the topic, and takes no side" {
  source = hotel(["We couldn't hear the TV for the noise. The bed was enormous. Not a peep."])
  var corrections = Corrections {}
  corrections.set(Spot { review_id: 1, sentence: "Not a peep.", topic: :noise }, :neutral)
  uncounted = Topic.all.map(topic => {
    excerpts = gather(source, topic, corrections, Standard {}).excerpts(:neither)
    excerpts.flat_map(it => it.quotes.map(quote => quote.reading.sentence.text)).join(" ")
  })

  expect uncounted
    == ["We couldn't hear the TV for the noise.", "The bed was enormous.", "", "", "", ""]
}
