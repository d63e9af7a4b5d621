// How a hotel stands on one topic, in a line.
import icons { Icon }
import ../rules/evidence { Evidence }
import ../rules/standards { full_vote }
import ../rules/topics { Topic }
import ../trip
import ./wording

pub view TopicIcon(topic: Topic) {
  match topic {
    :noise => <Icon name={icons.moon}/>
    :beds => <Icon name={icons.bed_double}/>
    :showers => <Icon name={icons.shower_head}/>
    :cleanliness => <Icon name={icons.sparkles}/>
    :wifi => <Icon name={icons.wifi}/>
    :breakfast => <Icon name={icons.croissant}/>
  }
}

pub view Score(evidence: Evidence) {
  <div class="score">
    <strong><TopicIcon topic={evidence.topic}/>{evidence.topic.label}</strong>
    <span class="badge" data-tone={evidence.standing.name}>{evidence.standing.label}</span>
    <Meter evidence={evidence}/>
    <span class="summary">{wording.summary(evidence.tally, trip.standard)}</span>
  </div>
}

// The votes that are still needed are left empty. Once there are enough, a notch marks the share
// that the praise has to reach.
view Meter(evidence: Evidence) {
  tally = evidence.tally
  whole = max(tally.mentions(), trip.standard.least_mentions * full_vote)

  <span class="meter" aria-hidden="true">
    <span data-tone="praise" style.width="{percent(tally.praise, whole)}%"></span>
    <span data-tone="mixed" style.width="{percent(tally.mixed, whole)}%"></span>
    <span data-tone="complaint" style.width="{percent(tally.complaint, whole)}%"></span>
    if evidence.standing != :unknown {
      <i class="notch" style.left="{trip.standard.least_percent}%"></i>
    }
  </span>
}

fn percent(part: Int, whole: Int) -> F64 { F64(1000 * part / whole) / 10.0 }
