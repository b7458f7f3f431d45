// Synthesizes the sound of each strike: a ringing metal plate, a wooden floor, and noise. It
// makes the metronome's click too.
import math { tau }
import random
import ./strikes { Kind, Move }
import ./timing { frame_rate }

// Every sound lasts a fifth of a second, and is at its sharpest on its very first frame.
pub const length = frame_rate / 5
pub type Sound = List<F64> where it.size == length

// `plate` and `floor` are pitches in hertz. The rest are how loud each part of the sound is.
data Voice { plate: F64, floor: F64, ring: F64, thump: F64, scrape: F64 }

// The toe plate is small and bright, and the heel is low and hollow.
table voice(kind: Kind) -> Voice {
  :brush     => Voice { plate: 2900.0, floor: 260.0, ring: 0.55, thump: 0.05, scrape: 0.45 }
  :spank     => Voice { plate: 3300.0, floor: 280.0, ring: 0.65, thump: 0.05, scrape: 0.3 }
  :scuff     => Voice { plate: 1400.0, floor: 170.0, ring: 0.5, thump: 0.25, scrape: 0.5 }
  :toe       => Voice { plate: 3900.0, floor: 330.0, ring: 0.7, thump: 0.15, scrape: 0.0 }
  :ball      => Voice { plate: 2400.0, floor: 200.0, ring: 0.75, thump: 0.25, scrape: 0.0 }
  :heel      => Voice { plate: 1250.0, floor: 140.0, ring: 0.7, thump: 0.45, scrape: 0.0 }
  :stamp     => Voice { plate: 1700.0, floor: 85.0, ring: 0.95, thump: 0.8, scrape: 0.15 }
  :heel_drop => Voice { plate: 1050.0, floor: 110.0, ring: 0.6, thump: 0.75, scrape: 0.0 }
  :toe_drop  => Voice { plate: 2100.0, floor: 160.0, ring: 0.75, thump: 0.45, scrape: 0.0 }
  :hop       => Voice { plate: 2200.0, floor: 120.0, ring: 0.7, thump: 0.45, scrape: 0.05 }
}

// A plate's overtones aren't in tune, which makes it a click and not a note.
const overtones = [1.0, 1.47, 2.09, 2.83, 3.71]

fn ringing(hertz: F64, decay_seconds: F64, time: F64) -> F64 {
  (tau * hertz * time).cos() * (-time / decay_seconds).exp()
}

// Each `variation` is slightly different, so that a run of one strike doesn't sound like a machine.
pub fn of_move(move: Move, variation: Int) -> Sound {
  Voice { plate, floor, ring, thump, scrape } = voice(move.kind)
  var rng = random.stream(Int(move.kind), variation), last_noise = 0.0
  pitch = plate * (0.97 + 0.06 * rng.float())
  weight = if move.transfer == :nothing { 1.0 } else { 1.6 }
  var sound = List<F64>()
  for frame in 0..length {
    time = F64(frame) / F64(frame_rate)
    noise = rng.float() - 0.5
    hiss = noise - last_noise
    last_noise = noise

    var metal = 0.5 * hiss * (-time / 0.003).exp()
    for overtone in overtones {
      metal += 0.4 / overtone * ringing(pitch * overtone, 0.011 / overtone.sqrt(), time)
    }

    wood = 0.5 * ringing(floor, 0.022, time) + 0.3 * ringing(floor * 2.7, 0.013, time)
    slide = hiss * (1.0 - (-time / 0.004).exp()) * (-time / 0.02).exp()
    room = 0.025 * noise * (-time / 0.04).exp()
    fade = 1.0 - F64(frame) / F64(length)
    sound.push(0.55 * fade * (ring * (metal + room) + thump * weight * wood + scrape * slide))
  }

  sound
}

// A click lasts about 25 ms, so it's over within a beat, even at the fastest tempo.
pub const click_length = 1100
pub type Tone = List<F64> where it.size == click_length

// A click is one pure note, which no strike is. Like them, it's at its loudest on its first frame.
fn beep(hertz: F64) -> Tone {
  List.filled_by(click_length, frame => {
    fade = 1.0 - F64(frame) / F64(click_length)
    0.4 * fade * ringing(hertz, 0.02, F64(frame) / F64(frame_rate))
  })
}

const high_click: Tone = beep(1760.0)
const low_click: Tone = beep(880.0)

pub fn click(is_high: Bool) -> read Tone {
  if is_high { high_click } else { low_click }
}
