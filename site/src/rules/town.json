[
  {
    "id": "cloister", "name": "Cloister House", "area": "Abbey Hill", "price": 148,
    "brochure": "Five centuries of silence, with modern comforts.",
    "reviews": [
      {"id": 101, "date": "2026-12-12", "guest": "Ingrid", "text": "So quiet that I could hear my own watch. The nuns clearly chose the mattress, which is rock hard."},
      {"id": 102, "date": "2026-11-03", "guest": "Tomás", "text": "The walls are a meter thick and we never heard any noise. The Wi-Fi is useless for the same reason."},
      {"id": 103, "date": "2026-10-18", "guest": "Priya", "text": "Peaceful from dusk until morning. Breakfast under the arches was lovely."},
      {"id": 104, "date": "2026-09-07", "guest": "Callum", "text": "Spotless room and a powerful shower. The bed looked wonderful but was hard."},
      {"id": 105, "date": "2026-08-21", "guest": "Mei", "text": "Silent corridors. A silent courtyard. Silent everything! I have never been so rested."},
      {"id": 106, "date": "2026-07-30", "guest": "Dieter", "text": "The chapel bell woke us at six. Homemade bread made up for some of it."},
      {"id": 107, "date": "2026-06-14", "guest": "Amara", "text": "Not cheap, but wonderfully quiet. There was no Wi-Fi in our room."},
      {"id": 108, "date": "2026-05-02", "guest": "Louis", "text": "Immaculate, with plenty of hot water. I left with a backache."},
      {"id": 109, "date": "2026-03-19", "guest": "Hana", "text": "I was worried about noise from the square. It turned out to be the most tranquil stay of our trip. Good coffee, too."},
      {"id": 110, "date": "2026-02-08", "guest": "Owen", "text": "The shower was excellent and the bed was comfortable. The internet kept dropping."},
      {"id": 111, "date": "2025-11-23", "guest": "Sofia", "text": "Very clean and very quiet. Breakfast is simple but delicious."}
    ]
  },
  {
    "id": "signal", "name": "The Signal Box", "area": "Station Quarter", "price": 112,
    "brochure": "A peaceful stop, steps from your train.",
    "renovation": {"finished": "2026-04-15", "work": "Triple glazing in every room", "topics": ["noise"]},
    "reviews": [
      {"id": 201, "date": "2026-12-20", "guest": "Marek", "text": "I watched the express go by in total silence. The Wi-Fi is fast enough for video calls."},
      {"id": 202, "date": "2026-11-11", "guest": "Aiko", "text": "Although the station is loud, our room was quiet. Comfy bed."},
      {"id": 203, "date": "2026-10-02", "guest": "Ben", "text": "No noise at all with the window shut. Breakfast was overpriced."},
      {"id": 204, "date": "2026-08-16", "guest": "Carmen", "text": "The new glazing is superb. Great shower, great mattress."},
      {"id": 205, "date": "2026-06-05", "guest": "Yusuf", "text": "Ignore the old reviews, it's not noisy any more. Clean, too."},
      {"id": 206, "date": "2026-02-27", "guest": "Fiona", "text": "Freight trains rattled the windows all night. At least the Wi-Fi worked."},
      {"id": 207, "date": "2026-01-14", "guest": "Raj", "text": "The bed was comfortable but I couldn't sleep. The 4:40 to the coast runs through your pillow."},
      {"id": 208, "date": "2025-11-30", "guest": "Greta", "text": "Bring earplugs. The shower is strong and the room was spotless."},
      {"id": 209, "date": "2025-10-09", "guest": "Paulo", "text": "Never quiet, day or night. Rubbery eggs."},
      {"id": 210, "date": "2025-08-22", "guest": "Nell", "text": "Terribly noisy. Reliable internet, good water pressure and a clean bathroom, though."}
    ]
  },
  {
    "id": "tranquil", "name": "Hotel Tranquil", "area": "Market Square", "price": 96,
    "brochure": "The name says it all.",
    "reviews": [
      {"id": 301, "date": "2026-12-28", "guest": "Jonas", "text": "Despite the name, it was never quiet. The bed was comfy, for all the use I got out of it."},
      {"id": 302, "date": "2026-11-19", "guest": "Adaeze", "text": "The market sets up at five and the racket is astonishing. Fresh pastries from the stalls, at least."},
      {"id": 303, "date": "2026-10-25", "guest": "Will", "text": "Anything but peaceful. The shower was a trickle."},
      {"id": 304, "date": "2026-09-12", "guest": "Noor", "text": "Quiet by day but loud at night. The Wi-Fi was good."},
      {"id": 305, "date": "2026-08-03", "guest": "Stefan", "text": "It's supposed to be quiet. It has thin walls and a karaoke bar."},
      {"id": 306, "date": "2026-07-17", "guest": "Lucia", "text": "We had a room at the back and it was quiet. Great bed."},
      {"id": 307, "date": "2026-06-01", "guest": "Kofi", "text": "Not what I would call tranquil. There was dust under the bed."},
      {"id": 308, "date": "2026-04-20", "guest": "Elin", "text": "Quiet it was not. Breakfast was generous and the internet was fast."},
      {"id": 309, "date": "2026-03-06", "guest": "Hugo", "text": "I had a quiet word with the manager about the mold. The shower ran cold."},
      {"id": 310, "date": "2026-01-22", "guest": "Tess", "text": "Lovely mattress, fast Wi-Fi, delicious breakfast. The bathroom wasn't clean."}
    ]
  },
  {
    "id": "lantern", "name": "The Lantern Inn", "area": "Old Harbor", "price": 124,
    "brochure": "Drift off to the sound of the tide.",
    "reviews": [
      {"id": 401, "date": "2026-12-05", "guest": "Rosa", "text": "Our attic room was quiet and the bed was like a cloud. Superb breakfast."},
      {"id": 402, "date": "2026-11-08", "guest": "Dev", "text": "Wonderfully quiet, for anyone who sleeps through a brass band. The coffee was excellent."},
      {"id": 403, "date": "2026-10-14", "guest": "Martha", "text": "Peaceful once the boats are in. The shower is weak."},
      {"id": 404, "date": "2026-09-01", "guest": "Ilya", "text": "The pub downstairs kept us awake until one. Comfortable bed and a clean room."},
      {"id": 405, "date": "2026-07-26", "guest": "Chen", "text": "Not at all noisy on a weeknight. The Wi-Fi is patchy."},
      {"id": 406, "date": "2026-06-18", "guest": "Bridget", "text": "Best breakfast in town. The pillows were perfect and everything was spotless."},
      {"id": 407, "date": "2026-04-29", "guest": "Sam", "text": "Lukewarm shower, warm welcome. The mattress was supportive."},
      {"id": 408, "date": "2026-03-11", "guest": "Odile", "text": "Plenty of hot water. Clean and full of old charts. Homemade marmalade!"},
      {"id": 409, "date": "2026-01-30", "guest": "Farid", "text": "The shower was powerful. We didn't try the breakfast."}
    ]
  },
  {
    "id": "figtree", "name": "Fig Tree Court", "area": "Garden District", "price": 105,
    "brochure": "A hidden oasis of calm.",
    "reviews": [
      {"id": 501, "date": "2026-12-01", "guest": "Anouk", "text": "A quiet courtyard with an actual fig tree. Breakfast was delicious."},
      {"id": 502, "date": "2026-10-21", "guest": "Gabriel", "text": "You could hear a pin drop at night. The bed was excellent."},
      {"id": 503, "date": "2026-09-15", "guest": "Wanjiru", "text": "Spotless and peaceful. The shower is hot and strong."},
      {"id": 504, "date": "2026-08-08", "guest": "Piet", "text": "Homemade fig jam and good coffee. The Wi-Fi was slow."},
      {"id": 505, "date": "2026-06-27", "guest": "Leila", "text": "Comfy bed, great shower, kind owners."},
      {"id": 506, "date": "2026-05-13", "guest": "Arthur", "text": "Not a peep from the other rooms. Very clean."},
      {"id": 507, "date": "2026-03-24", "guest": "Simone", "text": "The mattress was wonderful. No problems with the Wi-Fi. Good water pressure."},
      {"id": 508, "date": "2026-02-02", "guest": "Jun", "text": "Fresh croissants every morning, and an immaculate room."}
    ]
  },
  {
    "id": "meridian", "name": "Grand Meridian", "area": "Promenade", "price": 235,
    "brochure": "Serenity, perfected since 1908.",
    "reviews": [
      {"id": 601, "date": "2026-12-17", "guest": "Victor", "text": "The best bed I have slept in. Our sea-facing room was silent."},
      {"id": 602, "date": "2026-11-26", "guest": "Helga", "text": "The suite was quiet. Then a wedding in the ballroom kept me awake until three. Superb buffet."},
      {"id": 603, "date": "2026-10-30", "guest": "Omar", "text": "Immaculate. The shower is powerful and the Wi-Fi is fast."},
      {"id": 604, "date": "2026-09-20", "guest": "Daisy", "text": "We were next to the elevator and heard every trip it made. Wonderful pillows."},
      {"id": 605, "date": "2026-08-11", "guest": "Ravi", "text": "Excellent soundproofing. Breakfast is good but overpriced."},
      {"id": 606, "date": "2026-07-04", "guest": "Colette", "text": "Housekeeping was perfect and the mattress was superb. Not exactly peaceful in July."},
      {"id": 607, "date": "2026-05-22", "guest": "Anders", "text": "Quiet, grand and spotless. Endless hot water."},
      {"id": 608, "date": "2026-04-09", "guest": "Bea", "text": "The shower was wonderful. The internet was reliable. Delicious pastries."},
      {"id": 609, "date": "2026-02-18", "guest": "Kenji", "text": "No noise from the promenade on the sixth floor. Great Wi-Fi, great breakfast."},
      {"id": 610, "date": "2025-12-29", "guest": "Maud", "text": "We asked for a quiet room. We got one over the kitchens, and it was loud. The bed was lovely."}
    ]
  },
  {
    "id": "saltloft", "name": "The Salt Loft", "area": "The Wharf", "price": 168,
    "brochure": "The town's quietest new address.",
    "reviews": [
      {"id": 701, "date": "2026-12-30", "guest": "Theo", "text": "Only just opened, so everything is spotless. Quiet, as we were the only guests."},
      {"id": 702, "date": "2026-12-14", "guest": "Imani", "text": "Great shower and very fast Wi-Fi. Is it quiet in summer?"},
      {"id": 703, "date": "2026-11-29", "guest": "Lars", "text": "The bed was comfortable and the internet was excellent. They don't do breakfast yet."},
      {"id": 704, "date": "2026-11-15", "guest": "Pilar", "text": "Clean lines, clean room. The Wi-Fi worked on the roof."}
    ]
  },
  {
    "id": "customs", "name": "The Customs House", "area": "Old Harbor", "price": 139,
    "brochure": "Restful nights in a restored landmark.",
    "renovation": {"finished": "2026-10-01", "work": "New rooms, beds and bathrooms", "topics": ["noise", "beds", "showers", "cleanliness"]},
    "reviews": [
      {"id": 801, "date": "2026-12-22", "guest": "Zara", "text": "What a change since our last visit. Quiet, spotless, and the shower is excellent."},
      {"id": 802, "date": "2026-11-27", "guest": "Emil", "text": "The new beds are wonderful. Great water pressure. Breakfast is still poor."},
      {"id": 803, "date": "2026-10-19", "guest": "Ruth", "text": "Immaculate bathroom with a powerful shower. The Wi-Fi is slow."},
      {"id": 804, "date": "2026-05-09", "guest": "Niall", "text": "Paper-thin doors and a lumpy mattress. Stale croissants."},
      {"id": 805, "date": "2026-03-28", "guest": "Yara", "text": "The pipes made a terrible racket. The shower was a dribble."},
      {"id": 806, "date": "2026-02-13", "guest": "Gus", "text": "Neither clean nor quiet. The internet was patchy."},
      {"id": 807, "date": "2025-12-06", "guest": "Astrid", "text": "The bed sagged and the corridor was noisy. Dreadful coffee."},
      {"id": 808, "date": "2025-10-17", "guest": "Mo", "text": "Stained carpet, cold shower. We heard every footstep."},
      {"id": 809, "date": "2025-08-31", "guest": "Iris", "text": "The shutters didn't keep out the noise. The bed was awful. There was no Wi-Fi upstairs."}
    ]
  },
  {
    "id": "marguerite", "name": "Pension Marguerite", "area": "Garden District", "price": 74,
    "brochure": "Sleep as you do at home.",
    "reviews": [
      {"id": 901, "date": "2026-12-09", "guest": "Edith", "text": "A quiet house on a quiet street. Madame's breakfast is wonderful."},
      {"id": 902, "date": "2026-11-01", "guest": "Bruno", "text": "No hot water after eight. Otherwise peaceful and very clean."},
      {"id": 903, "date": "2026-09-26", "guest": "Kaya", "text": "Homemade everything. The shower is a sad trickle."},
      {"id": 904, "date": "2026-08-14", "guest": "Felix", "text": "The lumpy mattress kept me awake. The coffee was great."},
      {"id": 905, "date": "2026-07-08", "guest": "Nadia", "text": "Hardly any noise, just a cat. The Wi-Fi was slow but free."},
      {"id": 906, "date": "2026-05-30", "guest": "Joao", "text": "The bed was comfy. The water pressure is terrible. Spotless, though."},
      {"id": 907, "date": "2026-04-16", "guest": "Una", "text": "Silent after ten. I could feel the springs."},
      {"id": 908, "date": "2026-03-02", "guest": "Tariq", "text": "Clean, quiet and cheap. Delicious eggs."},
      {"id": 909, "date": "2026-01-11", "guest": "Lotte", "text": "Good bed, weak shower, lovely people."}
    ]
  },
  {
    "id": "bunkhouse", "name": "Capstan Bunkhouse", "area": "The Wharf", "price": 38,
    "brochure": "Quiet hours from 10 p.m.",
    "reviews": [
      {"id": 1001, "date": "2026-12-26", "guest": "Jess", "text": "The Wi-Fi is excellent. It is never, ever quiet."},
      {"id": 1002, "date": "2026-11-05", "guest": "Mateo", "text": "Loud, friendly and cheap. The showers are hot and strong."},
      {"id": 1003, "date": "2026-10-08", "guest": "Sunny", "text": "They hand out earplugs at the desk. My bunk was surprisingly comfortable."},
      {"id": 1004, "date": "2026-09-03", "guest": "Finn", "text": "Grubby kitchen. Fast internet. Someone's bagpipes woke me twice."},
      {"id": 1005, "date": "2026-08-19", "guest": "Alba", "text": "The bunks are hard and the dorm was far from clean. Great showers."},
      {"id": 1006, "date": "2026-07-12", "guest": "Kwame", "text": "I wish it had been quieter. The Wi-Fi never gave me trouble."},
      {"id": 1007, "date": "2026-05-25", "guest": "Romy", "text": "Noisy until dawn. No breakfast. Reliable Wi-Fi."},
      {"id": 1008, "date": "2026-02-21", "guest": "Eli", "text": "Peaceful in February, when nobody is here. Lots of hot water but the floors were dirty."},
      {"id": 1009, "date": "2025-12-13", "guest": "Vera", "text": "Saggy mattress and a stained sheet. The connection was good."}
    ]
  },
  {
    "id": "belvedere", "name": "Villa Belvedere", "area": "Abbey Hill", "price": 189,
    "brochure": "Above the town, and far from its bustle.",
    "renovation": {"finished": "2026-06-01", "work": "A rooftop bar was added", "topics": ["noise"]},
    "reviews": [
      {"id": 1101, "date": "2026-12-19", "guest": "Clara", "text": "The rooftop bar is loud until two. Wonderful bed, wasted."},
      {"id": 1102, "date": "2026-10-27", "guest": "Idris", "text": "It used to be our favorite, and now it's not quiet at all. Breakfast is still superb."},
      {"id": 1103, "date": "2026-09-09", "guest": "Petra", "text": "The bass rattled the mirror. Spotless room and an excellent shower."},
      {"id": 1104, "date": "2026-07-21", "guest": "Leo", "text": "Great cocktails but we couldn't sleep. The Wi-Fi was fast."},
      {"id": 1105, "date": "2026-04-04", "guest": "Signe", "text": "Utterly peaceful. The mattress was perfect."},
      {"id": 1106, "date": "2026-03-15", "guest": "Amir", "text": "Silence and a view. Delicious breakfast on the terrace."},
      {"id": 1107, "date": "2026-01-26", "guest": "Joan", "text": "Quiet and immaculate. The shower was powerful."},
      {"id": 1108, "date": "2025-11-14", "guest": "Matteo", "text": "No noise but the owls. Comfy bed. The Wi-Fi was patchy."},
      {"id": 1109, "date": "2025-10-05", "guest": "Freya", "text": "So tranquil. Good coffee and plenty of hot water."},
      {"id": 1110, "date": "2025-09-18", "guest": "Oscar", "text": "The most peaceful hotel that I know. Very clean. The internet worked."}
    ]
  },
  {
    "id": "weavers", "name": "Weavers' Yard", "area": "Mill Lane", "price": 131,
    "brochure": "Looms out, lullabies in.",
    "renovation": {"finished": "2026-02-01", "work": "New mattresses throughout", "topics": ["beds"]},
    "reviews": [
      {"id": 1201, "date": "2026-12-15", "guest": "Nina", "text": "Quiet lane, comfy bed, fast Wi-Fi. I have no notes."},
      {"id": 1202, "date": "2026-11-21", "guest": "Arjun", "text": "The street is noisy at rush hour, but the rooms are silent. Great shower."},
      {"id": 1203, "date": "2026-10-11", "guest": "Maeve", "text": "The mattress is superb. Breakfast was disappointing."},
      {"id": 1204, "date": "2026-09-05", "guest": "Tobias", "text": "Nothing but silence all night. Spotless. The internet was reliable."},
      {"id": 1205, "date": "2026-07-29", "guest": "Esme", "text": "The garbage truck woke us on Tuesday. The bed was excellent and the shower was hot."},
      {"id": 1206, "date": "2026-06-10", "guest": "Hassan", "text": "Not only quiet but very clean. Good coffee."},
      {"id": 1207, "date": "2026-04-23", "guest": "Wren", "text": "Supportive bed and strong water pressure. The Wi-Fi was great."},
      {"id": 1208, "date": "2026-01-08", "guest": "Carl", "text": "Peaceful, but the bed sagged. Stale pastries."},
      {"id": 1209, "date": "2025-11-09", "guest": "Dora", "text": "An uncomfortable bed in a clean room. The buffet was generous."},
      {"id": 1210, "date": "2025-09-27", "guest": "Emeka", "text": "Lumpy pillows. The shower was lukewarm."}
    ]
  }
]
