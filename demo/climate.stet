// The climate of a made-up greenhouse, whose sensors stand in a grid and read hundredths of a
// degree every 10 s.
//
// All of them feel the day and the clouds, though some are more shaded than others. Vents cool the
// air around them as they open and close. Each sensor also has its own calibration and noise.

import math { tau }
import random

const columns = 20
const sensors_per_vent = 50
const readings_per_day = 8640.0

data Site { calibration: F64, sunlight: F64, noise: F64, drafts: List<Draft> }

// How much of one vent's cooling reaches a sensor.
data Draft { vent: Int, share: F64 }
data Vent { x: F64, y: F64, is_open: Bool = false, cooling: F64 = 0.0 }

pub type Climate {
  rng: random.Rng,
  sites: List<Site>,
  vents: List<Vent>,
  clouds: F64 = 0.0,
  time: Int = 0,
}

pub fn Climate.new(sensors: Size, seed: Int) -> Climate {
  var rng = random.new(seed)
  rows = sensors.ceil_div(columns)
  vents = List.filled_by(sensors.ceil_div(sensors_per_vent), _ => {
    Vent { x: rng.float() * F64(columns), y: rng.float() * F64(rows) }
  })

  sites = List.filled_by(sensors, i => Site {
    calibration: 30.0 * rng.normal(),
    sunlight: 0.7 + 0.6 * rng.float(),
    noise: 0.7 + 1.3 * rng.float(),
    drafts: drafts_at(F64(i % columns), F64(i / columns), vents),
  })

  Climate { rng, sites, vents }
}

fn drafts_at(x: F64, y: F64, vents: [Vent]) -> List<Draft> {
  var drafts = List<Draft>()
  for i, vent in vents {
    share = (-((x - vent.x).powi(2) + (y - vent.y).powi(2)) / 32.0).exp()
    if share > 0.001 { drafts.push(Draft { vent: i, share }) }
  }

  drafts
}

// Returns each sensor's next block of readings.
pub fn Climate.next_blocks(edit self, block_size: Size) -> List<List<i16>> {
  var blocks = List.filled(@sites.size, List<i16>())
  for _ in 0..block_size {
    sun = @advance()
    for i, site in @sites {
      var temperature = 2200.0 + site.sunlight * sun + site.calibration
      for draft in site.drafts { temperature -= draft.share * @vents[draft.vent].cooling }
      temperature += site.noise * @rng.normal()
      blocks[i].push(i16(temperature.round().to_int() else panic("a temperature is finite")))
    }
  }

  blocks
}

// Moves on by one reading, and returns the warmth of the sun.
fn Climate.advance(edit self) -> F64 {
  @time += 1
  @clouds = 0.995 * @clouds + 12.0 * @rng.normal()
  for edit vent in @vents {
    if @rng.chance(0.01) { vent.is_open = not vent.is_open }
    vent.cooling += ((if vent.is_open { 300.0 } else { 0.0 }) - vent.cooling) / 20.0
  }

  600.0 * (tau * F64(@time) / readings_per_day).sin() + @clouds
}
