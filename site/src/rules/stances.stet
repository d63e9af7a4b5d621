// Where a sentence, or a whole review, stands on one topic.
import json { Json }

pub table Stance | label: Str {
  praise         | "Praise"
  complaint      | "Complaint"
  mixed          | "Both"
  neutral        | "Neither"
}

pub Stance is Json

pub fn Stance.praises(self) -> Bool { self is :praise | :mixed }

pub fn Stance.complains(self) -> Bool { self is :complaint | :mixed }

// Saying a thing again adds nothing, and no amount of praise drowns out a complaint.
pub fn combine(all: [Stance]) -> Stance {
  claim (result == :praise)
    == (all.has(:praise) and not all.has(:complaint) and not all.has(:mixed))
  claim (result == :complaint)
    == (all.has(:complaint) and not all.has(:praise) and not all.has(:mixed))
  claim (result == :neutral) == all.all(stance => stance == :neutral)

  match (all.any(stance => stance.praises()), all.any(stance => stance.complains())) {
    (true, true) => :mixed
    (true, false) => :praise
    (false, true) => :complaint
    (false, false) => :neutral
  }
}
