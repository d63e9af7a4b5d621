import ./corrections { Corrections }
import ./fixtures { hotel, new_windows }

fn whole_votes(praise: Int, complaint: Int, mixed: Int = 0) -> Tally {
  Tally { praise: praise * 4, mixed: mixed * 4, complaint: complaint * 4 }
}

test "praise and complaints from before a renovation are discounted alike" {
  inn = hotel(
    ["Noisy.", "Noisy.", "Quiet.", "Quiet.", "Quiet. Loud.", "Nice."],
    renovation: new_windows(4),
  )
  cast = ballots.cast(inn, :noise, Corrections {})
  expect count(cast, :nothing) == Tally { praise: 4, mixed: 4, complaint: 0 }
  expect count(cast, :quarter) == Tally { praise: 5, mixed: 4, complaint: 2 }
  expect count(cast, :half) == Tally { praise: 6, mixed: 4, complaint: 4 }
  expect count(cast, :full) == Tally { praise: 8, mixed: 4, complaint: 8 }
}

test "too few mentions are unknown, whichever way they lean" {
  expect each(whole_votes(0, 0), whole_votes(2, 0), whole_votes(0, 2)).standing(Standard {})
    == :unknown
  expect Tally { praise: 11, mixed: 0, complaint: 0 }.standing(Standard {}) == :unknown
  expect whole_votes(3, 0).standing(Standard {}) == :praised
  expect whole_votes(0, 3).standing(Standard {}) == :criticized
}

test "a share that just meets the standard is enough" {
  expect whole_votes(7, 3).standing(Standard {}) == :praised
  expect whole_votes(5, 5).standing(Standard {}) == :disputed
  expect whole_votes(2, 0, mixed: 3).standing(Standard {}) == :criticized

  // This is 69.6%.
  expect whole_votes(16, 7).standing(Standard {}) == :disputed
  expect whole_votes(16, 7).percent() == 69
}

test "plenty of praise ranks above a little" {
  expect whole_votes(9, 1).strength() > whole_votes(3, 0).strength()
}
