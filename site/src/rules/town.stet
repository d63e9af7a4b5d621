// The made-up town, whose hotels and reviews are in town.json.
import json
import ./hotels { Hotel }

const source: Str = embed "town.json"

pub const name = "Port Marlow"

pub const all: List<Hotel> = json.try_decode<List<Hotel>>(source) else panic("town.json is damaged")

pub const review_count = all.sum(hotel => hotel.reviews.size)
