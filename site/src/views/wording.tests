import messages

with Intl = messages.English {}

fn told(from: Group, to: Group) -> Text { moves([Move { name: "Abbey", from, to }]) }

test told {
  :unknown, :kept     => "Abbey joined your shortlist."
  :rejected, :kept    => "Abbey joined your shortlist."
  :kept, :unknown     => "Abbey left your shortlist."
  :kept, :rejected    => "Abbey left your shortlist."
  :rejected, :unknown => "Abbey moved to Unknown."
  :unknown, :rejected => "Abbey moved to Guests complained."
}

test outlook {
  :kept, :kept         => "stay on your shortlist"
  :kept, :unknown      => "leave your shortlist"
  :kept, :rejected     => "leave your shortlist"
  :unknown, :kept      => "join your shortlist"
  :unknown, :unknown   => "stay under Unknown"
  :unknown, :rejected  => "move to Guests complained"
  :rejected, :kept     => "join your shortlist"
  :rejected, :unknown  => "move to Unknown"
  :rejected, :rejected => "stay under Guests complained"
}

test "hotels that move in different ways are each named with their own move" {
  all = [
    Move { name: "Abbey", from: :kept, to: :unknown },
    Move { name: "Bell", from: :unknown, to: :kept },
    Move { name: "Crown", from: :kept, to: :rejected },
  ]
  expect moves(all) == "Abbey and Crown left your shortlist. Bell joined your shortlist."
  expect moves([]) == "No hotel changed its group."
}

test "a large edit is reported by its size" {
  added = ["hush", "calm"].map(text => Phrase { text, meaning: phrases.Meaning {} })
  expect revision(PhraseList { phrases: [] }, ["din", "loud"], added) == "Changed 4 phrases."
}
