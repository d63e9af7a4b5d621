import ./fixtures { hotel, new_windows }

fn votes(
  source: ReadHotel,
  topic: Topic,
  corrections: Corrections = Corrections {},
) -> List<Stance> {
  cast(source, topic, corrections).map(ballot => ballot.vote)
}

test "a review has one vote on each topic, however much it says" {
  inn = hotel(["Quiet. So quiet! Peaceful, silent and quiet. A lumpy bed.", "Nice staff."])
  expect votes(inn, :noise) == [:praise, :neutral]
  expect votes(inn, :beds) == [:complaint, :neutral]
  expect cast(inn, :noise, Corrections {}).map(ballot => ballot.quotes.size) == [3, 0]
}

test "praise doesn't outvote a complaint in the same review" {
  expect votes(hotel(["Quiet street. Quiet lobby. The lift kept me awake."]), :noise) == [:mixed]
}

test "a correction changes one sentence of one review on one topic" {
  inn = hotel(["Quiet and comfy.", "Quiet and comfy."])
  spot = Spot { review_id: 1, sentence: "Quiet and comfy.", topic: :noise }
  var corrections = Corrections {}
  corrections.set(spot, :complaint)
  expect votes(inn, :noise, corrections) == [:complaint, :praise]
  expect votes(inn, :beds, corrections) == [:praise, :praise]
  corrections.set(spot, none)
  expect votes(inn, :noise, corrections) == [:praise, :praise]
}

test "a correction can give a vote to a sentence that the reader missed" {
  var corrections = Corrections {}
  corrections.set(Spot { review_id: 1, sentence: "Not a peep.", topic: :noise }, :praise)
  expect votes(hotel(["Not a peep."]), :noise, corrections) == [:praise]
}

test "a correction can give back praise that a negative stopped" {
  sentence = "So quiet I didn't wake once."
  var corrections = Corrections {}
  expect votes(hotel([sentence]), :noise, corrections) == [:neutral]
  corrections.set(Spot { review_id: 1, sentence, topic: :noise }, :praise)
  expect votes(hotel([sentence]), :noise, corrections) == [:praise]
}

test "a review is outdated only before the day that its topic was renovated" {
  inn = hotel(
    ["Noisy and lumpy.", "Noisy and lumpy.", "Noisy and lumpy."],
    renovation: new_windows(2),
  )
  expect cast(inn, :noise, Corrections {}).map(it => it.is_outdated) == [true, false, false]
  expect cast(inn, :beds, Corrections {}).map(it => it.is_outdated) == [false, false, false]
}
