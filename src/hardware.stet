// How the simulated machine behaves. The baggers can't see these draws before they happen.
import random
import ./grams { Grams, Portion }

// After a bag is sealed, its bagger takes this long to form the next.
pub const forming_time = 1s

// A gate that hasn't dropped its load by this time is known to be stuck.
pub const gate_time = 400ms

// A bag with product in it can be held open this long for a top-up.
pub const hold_time = 1s

pub type Percent = Int where 0 <= it <= 100

// One hopper's feeder, scale and gate. Each hopper has random numbers of its own.
pub type Mechanism { rng: random.Rng }

pub fn Mechanism.new(seed: Int, hopper: Size) -> Mechanism {
  Mechanism { rng: random.stream(seed, hopper) }
}

// The feeder aims for a quarter of a bag, but chips don't pour evenly.
pub fn Mechanism.portion(edit self, label: Portion) -> Portion {
  // A load is 16% to 34% of the label, rounded up to a tenth of a gram.
  claim result.units * 100 >= label.units * 16 and (result.units - 1) * 100 < label.units * 34

  least = (label.units * 16).ceil_div(100)
  most = (label.units * 34).ceil_div(100)
  Grams.units(@rng.between(least, most))
}

pub fn Mechanism.feeding_time(edit self) -> Duration { @time_between(300ms, 600ms) }

pub fn Mechanism.settling_time(edit self) -> Duration { @time_between(250ms, 900ms) }

pub fn Mechanism.opening_time(edit self) -> Duration { @time_between(120ms, 200ms) }

pub fn Mechanism.sticks(edit self, chance: Percent) -> Bool { @rng.below(100) < chance }

// This is how long it takes for someone to come and free a stuck gate.
pub fn Mechanism.freeing_time(edit self) -> Duration { @time_between(2s, 25s) }

fn Mechanism.time_between(edit self, least: Duration, most: Duration) -> Duration {
  Duration.from_ms(@rng.between(least.ms(), most.ms()))
}
