// The phrase list that the page starts with.
import ./phrases { Meaning, Phrase, PhraseList, Tone }
import ./topics { Topic }

pub const list = PhraseList {
  phrases: [
    group(:noise, none, "soundproofing, glazing, sound insulation, noise insulation"),
    group(:noise, :praise, "quiet, quieter, peaceful, silent, silence, tranquil, soundproof"),
    group(:noise, :praise, "noise-free"),
    group(:noise, :complaint, "noise, noisy, loud, racket, din, thin walls, paper thin, rattled"),
    group(:noise, :complaint, "earplugs, woke us, woke me, kept us awake, kept me awake"),
    group(:noise, :complaint, "couldn't sleep, heard every, not even earplugs"),
    group(:beds, none, "bed, mattress, mattresses, pillow, bunk"),
    group(:beds, :praise, "comfy, supportive, like a cloud"),
    group(:beds, :complaint, "lumpy, sagged, saggy, rock hard, springs, backache"),
    group(:showers, none, "shower, water pressure, pressure"),
    group(:showers, :praise, "hot water"),
    group(:showers, :complaint, "trickle, dribble, lukewarm, cold water, ran cold"),
    group(:showers, :complaint, "hot water ran out, ran out of hot water, hot water was broken"),
    group(:cleanliness, none, "housekeeping, cleanliness"),
    group(:cleanliness, :praise, "clean, spotless, immaculate, spotlessly"),
    group(:cleanliness, :complaint, "dirty, dust, dusty, grubby, mold, stain, stained, bed bugs"),
    group(:cleanliness, :complaint, "filthy"),
    group(:wifi, none, "wi-fi, wifi, internet, connection"),
    group(:wifi, :complaint, "kept dropping, buffering"),
    group(:breakfast, none, "breakfast, buffet, coffee, pastries, croissant, eggs"),
    group(:breakfast, :praise, "homemade"),
    group(:breakfast, :complaint, "stale, rubbery"),
    group(none, :praise, "good, great, excellent, wonderful, lovely, superb, perfect, best"),
    group(none, :praise, "comfortable, powerful, strong, hot, fast, reliable, worked, work"),
    group(none, :praise, "delicious, fresh, generous, amazing, fantastic, nice"),
    group(none, :complaint, "bad, poor, terrible, awful, dreadful, worst, disappointing, useless"),
    group(none, :complaint, "uncomfortable, hard, weak, cold, slow, patchy, broken, overpriced"),
    group(none, :complaint, "problem, trouble, horrible"),
    group(none, none, "quiet word, out loud, went to bed, bed and breakfast"),
    group(none, none, "noise was never a problem, noise was never an issue"),
    group(none, none, "noise was not a problem, noise was not an issue"),
    group(none, none, "noise wasn't a problem, noise wasn't an issue"),
  ].flatten(),
}

fn group(topic: Topic?, tone: Tone?, texts: Str) -> List<Phrase> {
  texts.split_text(", ").map(text => Phrase { text, meaning: Meaning { topic, tone } })
}
