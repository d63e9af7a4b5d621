import ./ballots { ReadHotel }
import ./corrections { Corrections }
import ./evidence
import ./fixtures { starter_index }
import ./stances { Stance }
import ./standards { Standard }
import ./topics { Topic }

test "no two hotels or reviews share an id, since links and corrections go by them" {
  expect Set.of(all.map(hotel => hotel.id)).size == 12
  expect Set.of(all.flat_map(hotel => hotel.reviews.map(review => review.id))).size == review_count
}

test "each hotel's reviews are listed from the newest" {
  for hotel in all {
    expect hotel.reviews.reversed().is_sorted_by(review => review.date)
  }
}

// A saved correction names its sentence by its text, so it would stop counting if the town's
// reviews were ever cut differently.
test "the town's reviews are cut at each stop, as saved corrections expect" {
  for hotel in all {
    for it in ReadHotel(hotel, starter_index).reviews {
      by_hand = it.review.text.replace(". ", ".\n").replace("! ", "!\n").replace("? ", "?\n")
      expect it.sentences.map(reading => reading.sentence.text)
        == by_hand.lines().map(line => Text(line))
    }
  }
}

// These were counted by hand from town.json, in quarters of a vote: praise, mixed and complaint.
test "the town's evidence on noise" {
  tallies = all.map(hotel => {
    source = ReadHotel(hotel, starter_index)
    tally = evidence.gather(source, :noise, Corrections {}, Standard {}).tally
    "{hotel.id} {tally.praise} {tally.mixed} {tally.complaint}"
  })

  expect tallies == [
    "cloister 28 0 4", "signal 20 0 5", "tranquil 4 0 28", "lantern 16 0 4", "figtree 8 0 0",
    "meridian 16 4 12", "saltloft 4 0 0", "customs 4 0 5", "marguerite 20 0 4", "bunkhouse 4 0 20",
    "belvedere 6 0 16", "weavers 20 0 4",
  ]
}

table sign(vote: Stance) -> Str {
  :praise    => "+"
  :complaint => "-"
  :mixed     => "±"
  :neutral   => "."
}

fn votes_of(hotel: Hotel) -> Text {
  source = ReadHotel(hotel, starter_index)
  on_topics = Topic.all.map(topic => {
    ballots.cast(source, topic, Corrections {}).map(ballot => Text(sign(ballot.vote))).join("")
  })

  on_topics.join(" ")
}

// These were recorded from the reader, so that a change to its grammar can't move a vote unseen.
// Each group is a topic, and each sign in it a review.
test "every review in the town keeps its votes" {
  expect all.map(hotel => "{hotel.id} {votes_of(hotel)}") == [
    "cloister +++.+-+.+.+ -..-...-.+. ...+...+.+. ...+...+..+ .-....-..-. ..+..+..+.+",
    "signal +++++----- .+.+..+... ...+...+.+ ....+..+.+ +....+...+ ..-.....-.",
    "tranquil -----+--.. +....+...+ ..-.....-. ......-.-- ...+...+.+ .+.....+.+",
    "lantern +++-+.... +..+.++.. ..-...-++ ...+.+.+. ....-.... ++...+.+.",
    "figtree +.+..... .+..+.+. ..+.+.+. ..+..+.+ ...-..+. +..+...+",
    "meridian +±.-+-+.+- +..+.+...+ ..+...++.. ..+..++... ..+....++. .+..-..++.",
    "saltloft +... ..+. .+.. +..+ .+++ ....",
    "customs +..-----. .+.-..-.- +++.-..-. +.+..-.-. ..-..-..- .-.-..-..",
    "marguerite ++.-+.++. ...-.+-.+ .--..-..- .+...+.+. ....-.... +.++...+.",
    "bunkhouse ----..-+. ..+.-...- .+..+..+. ...--..-- +..+..+.+ ......-..",
    "belvedere ----++++++ +...+..+.. ..+...+.+. ..+...+..+ ...+...-.+ .+...+..+.",
    "weavers ++.+-+.+.. +.+.+.+--- .+..+.+..- ...+.+..+. +..+..+... ..-..+.-+.",
  ]
}
