import json { Json }

// `wish` is what a traveler who ticks the topic is after.
pub table Topic | label: Str    | wish: Str {
  noise         | "Noise"       | "Quiet nights"
  beds          | "Beds"        | "A good bed"
  showers       | "Showers"     | "A proper shower"
  cleanliness   | "Cleanliness" | "A clean room"
  wifi          | "Wi-Fi"       | "Wi-Fi that works"
  breakfast     | "Breakfast"   | "A good breakfast"
}

pub Topic is Json
