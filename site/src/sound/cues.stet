// Which sounds are made, and when.
import ../rules/flight { Flight }
import ../rules/market { Stars }

pub type Noise = whoosh | knock | chip | roar | crackle | bell(pitch: F64)

// A noise, and the seconds from now until it starts.
pub data Cue { noise: Noise, delay: F64 = 0.0 }

// A whole flight is known when it's thrown, so all of its sounds can be lined up at once.
pub fn of_throw(flight: Flight) -> List<Cue> {
  var cues: List<Cue> = [Cue { noise: :whoosh }]
  for knock in flight.knocks {
    noise: Noise = if knock.chipped is none { :knock } else { :chip }
    cues.push(Cue { noise, delay: seconds_to(knock.step) })
  }

  // Only a stick in the kiln has the draft behind it.
  fire: Noise = if flight.landing.stick.spot.is_in_kiln() { :roar } else { :crackle }
  cues + [Cue { noise: fire, delay: seconds_to(flight.path.size) }]
}

fn seconds_to(step: Size) -> F64 { F64(step) / flight.steps_per_second }

const pitches = [392.0, 523.25, 587.33, 783.99]

// One bell rings as the kiln opens, and a higher one for each star.
pub fn of_dawn(stars: Stars) -> List<Cue> {
  List.filled_by(stars + 1, i => Cue { noise: :bell(pitches[i]), delay: F64(i) * 0.25 })
}
