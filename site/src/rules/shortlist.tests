import ./corrections { Corrections }
import ./fixtures
import ./standards { Standard }

fn town(standard: Standard = Standard {}) -> List<Assessment> {
  [
    fixtures.hotel(List.filled(3, Text("Quiet.")), name: "Abbey", price: 90),
    fixtures.hotel(List.filled(5, Text("Quiet and comfy.")), name: "Bell", price: 150),
    fixtures.hotel(List.filled(3, Text("Never quiet.")), name: "Crown", price: 70),
    fixtures.hotel(["Quiet. Quiet. Quiet. Quiet."], name: "Dove", price: 80),
  ].map(hotel => evidence.assess(hotel, Corrections {}, standard))
}

fn names(ticked: [Topic], group: Group, order: Order = :evidence) -> List<Text> {
  members(town(), ticked, group, order).map(it => it.hotel.name)
}

test "ticking a topic parts the praised from the unknown and the criticized" {
  expect names([:noise], :kept) == ["Bell", "Abbey"]
  expect names([:noise], :kept, order: :price) == ["Abbey", "Bell"]
  expect names([:noise], :unknown) == ["Dove"]
  expect names([:noise], :rejected) == ["Crown"]
}

test "a hotel has to pass on every ticked topic, and a complaint outranks an unknown" {
  expect names([:noise, :beds], :kept) == ["Bell"]
  expect names([:noise, :beds], :unknown) == ["Dove", "Abbey"]
  expect names([:noise, :beds], :rejected) == ["Crown"]
}

test "with nothing ticked, every hotel is kept, the cheapest first" {
  expect names([], :kept) == ["Crown", "Dove", "Abbey", "Bell"]
}

test "only the hotels that change their group have moved" {
  expect moves(town(), town(standard: Standard { least_mentions: 4 }), [:noise]) == [
    Move { name: "Abbey", from: :kept, to: :unknown },
    Move { name: "Crown", from: :rejected, to: :unknown },
  ]
}

test "adding or deleting a hotel moves no other" {
  (all, strict) = (town(), town(standard: Standard { least_mentions: 4 }))
  expect moves(all, all[1..], [:noise]) == [] and moves(all[1..], all, [:noise]) == []
  expect moves(all, strict[1..], [:noise])
    == [Move { name: "Crown", from: :rejected, to: :unknown }]
}
