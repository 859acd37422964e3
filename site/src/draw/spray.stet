// The snow and the water that skates throw up.
import math { tau }
import random { Rng }
import ./pen { Color, Pen, disc, ring }
import ../rules/skater { Skater }
import ../rules/vector { Vector }

const lifetime = 0.55

data Fleck { position: Vector, velocity: Vector, is_water: Bool, age: F64 = 0.0 }

pub type Spray { flecks: List<Fleck>, rng: Rng }

pub fn Spray.new() -> Spray { Spray { flecks: [], rng: random.new(1) } }

pub fn Spray.kick_up(edit self, waiter: Skater, seconds: F64) {
  scraping = max(waiter.skid_speed - 5.0, 0.0) * 7.0 + waiter.impact_speed * 40.0
  per_second = if waiter.is_wet { waiter.speed() * 1.5 } else { scraping }
  for _ in 0..(per_second * seconds + @rng.float()).to_int_clamped(0, 30) {
    scatter = Vector.at_angle(@rng.float() * tau) * (3.0 + @rng.float() * 12.0)
    velocity = if waiter.is_wet { scatter * 0.4 } else { waiter.velocity * 1.5 + scatter * 1.4 }
    @flecks.push(Fleck { position: waiter.position, velocity, is_water: waiter.is_wet })
  }
}

pub fn Spray.settle(edit self, seconds: F64) {
  for edit fleck in @flecks {
    fleck.age += seconds
    fleck.position = fleck.position + fleck.velocity * (seconds * (1.0 - fleck.age / lifetime))
  }

  @flecks.retain(fleck => fleck.age < lifetime)
}

pub fn Spray.draw(self, pen: Pen) {
  for fleck in @flecks {
    color = Color(235.0, 252.0, 255.0).css(0.85 * (1.0 - fleck.age / lifetime))
    if fleck.is_water {
      ring(pen, fleck.position, 0.6 + fleck.age * 4.0, 0.18, color)
    } else {
      disc(pen, fleck.position, 0.22 + fleck.age * 0.5, color)
    }
  }
}

test "a skid throws up snow, which soon settles, and a clean glide throws up none" {
  var spray = Spray()
  spray.kick_up(Skater { position: Vector {}, heading: 0.0, velocity: Vector(40.0, 0.0) }, 0.1)
  expect spray.flecks.is_empty()
  spray.kick_up(Skater { position: Vector {}, heading: 0.0, skid_speed: 30.0 }, 0.1)
  expect not spray.flecks.is_empty()
  spray.settle(1.0)
  expect spray.flecks.is_empty()
}
