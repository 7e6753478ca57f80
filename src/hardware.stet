// How the simulated machine behaves. The baggers can't see these draws before they happen.
import random
import ./grams { Grams, Portion }

// After a bag is sealed, its bagger takes this long to form the next.
pub const forming_time = 1s

// A gate that works drops its load within this time.
pub const gate_time = 200ms

// One hopper's feeder, scale and gate. Each hopper has random numbers of its own.
pub type Mechanism { rng: random.Rng }

pub fn Mechanism.new(seed: Int, hopper: Size) -> Mechanism {
  Mechanism { rng: random.stream(seed, hopper) }
}

// The feeder aims for a quarter of a bag, but chips don't pour evenly.
pub fn Mechanism.portion(edit self, label: Portion) -> Portion {
  least = (label.units * 16).ceil_div(100)
  most = (label.units * 34).ceil_div(100)
  Grams.units(@rng.between(least, most))
}

pub fn Mechanism.feeding_time(edit self) -> Duration { @time_between(300ms, 600ms) }

pub fn Mechanism.settling_time(edit self) -> Duration { @time_between(250ms, 900ms) }

pub fn Mechanism.opening_time(edit self) -> Duration { @time_between(120ms, gate_time) }

fn Mechanism.time_between(edit self, least: Duration, most: Duration) -> Duration {
  Duration.from_ms(@rng.between(least.ms(), most.ms()))
}
