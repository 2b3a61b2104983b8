// What each thing in the game sounds like.
import ./rules/hazards { beat_ticks }
import ./rules/journey { Journey }
import ./rules/level { Event }

pub type Voice = soft | bright | harsh

// A note glides from one pitch to another. Pitches are semitones from middle C, and times are in
// seconds.
pub data Note { voice: Voice, from: F64, to: F64, length: F64, volume: F64, delay: F64 = 0.0 }

const pentatonic = [0.0, 2.0, 4.0, 7.0, 9.0]

fn scale_pitch(degree: Size) -> F64 { pentatonic[degree % 5] + F64(degree / 5) * 12.0 }

fn chime(degree: Size, delay: F64) -> Note {
  pitch = scale_pitch(degree)
  Note { voice: :bright, from: pitch, to: pitch, length: 0.45, volume: 0.12, delay }
}

fn glide(voice: Voice, from: F64, to: F64, length: F64, volume: F64) -> List<Note> {
  [Note { voice, from, to, length, volume }]
}

// The tune has two notes to each of the bits' beats.
const step_ticks = beat_ticks / 2

// All that begins to sound in a frame. `last_clock` is the level's clock as the frame began.
pub fn for_frame(events: [Event], journey: Journey, last_clock: Size) -> List<Note> {
  var found = events.flat_map(event => for_event(event, journey.level.gathered()))
  step = journey.level.clock / step_ticks
  if step > last_clock / step_ticks { found.append(for_step(step, journey.depth())) }
  found
}

// `gathered` counts the drops that she has, so that each rings higher than the last.
fn for_event(event: Event, gathered: Size) -> List<Note> {
  match event {
    :moved(:jumped) => glide(:bright, 0.0, 10.0, 0.12, 0.08)
    :moved(:kicked) => glide(:bright, 4.0, 16.0, 0.12, 0.08)
    :moved(:landed | :bumped) => glide(:soft, -14.0, -26.0, 0.09, 0.16)
    :moved(:dashed) => glide(:harsh, 7.0, -14.0, 0.13, 0.04)
    :moved(:pierced) => glide(:soft, -5.0, 19.0, 0.14, 0.16)
    :gathered(_) => [chime(5 + gathered, 0.0), chime(7 + gathered, 0.07)]
    :targeted => glide(:harsh, -12.0, 12.0, 0.8, 0.05)
    :struck(_) => glide(:harsh, -17.0, -34.0, 0.35, 0.12)
    :drilled => glide(:harsh, -20.0, -40.0, 0.8, 0.12) + glide(:soft, -17.0, -38.0, 0.9, 0.35)
    :was_caught => glide(:harsh, 12.0, -24.0, 0.5, 0.1)
    :returned => [chime(0, 0.0), chime(3, 0.08)]
    :reached_checkpoint => List.filled_by(9, i => chime(4 + i, F64(i) * 0.09))
  }
}

// The tune is made of thirds too. Each step's pitch is the sum of its digits in base three, and it
// starts further along at each depth.
fn for_step(step: Size, depth: Size) -> List<Note> {
  digits = ((step + depth * 9) % 81).to_radix(3)
  pitch = scale_pitch(digits.bytes.sum(digit => Int(digit - '0')))
  melody = glide(:soft, pitch, pitch, 0.5, 0.04)
  if step % 4 == 0 { melody + glide(:soft, -12.0, -12.0, 0.9, 0.07) } else { melody }
}
