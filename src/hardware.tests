// Returns the least and the greatest of many draws.
fn range_of(count: Size, draw: fn(edit Mechanism) -> Int) -> (Int, Int) {
  var mechanism = Mechanism.new(1, 0), least = Int.max_value(), most = Int.min_value()
  for _ in 0..count {
    drawn = draw(edit mechanism)
    least = min(least, drawn)
    most = max(most, drawn)
  }

  (least, most)
}

fn portions(label: Portion) -> (Int, Int) {
  range_of(5000, (edit mechanism) => mechanism.portion(label).units)
}

// The results are in tenths of a gram.
test portions {
  50.0  => (80, 170)
  100.0 => (160, 340)
  28.3  => (46, 97)
  0.3   => (1, 2)
  0.1   => (1, 1)
}

test "each step's times reach both ends of its range" {
  expect range_of(10_000, (edit mechanism) => mechanism.feeding_time().ms()) == (300, 600)
  expect range_of(10_000, (edit mechanism) => mechanism.settling_time().ms()) == (250, 900)
  expect range_of(10_000, (edit mechanism) => mechanism.opening_time().ms()) == (120, 200)
  expect range_of(300_000, (edit mechanism) => mechanism.freeing_time().ms()) == (2000, 25_000)
}

fn jams_in_100_000(chance: Percent) -> Int {
  var mechanism = Mechanism.new(1, 0), jams = 0
  for _ in 0..100_000 {
    if mechanism.sticks(chance) { jams += 1 }
  }

  jams
}

test "gates stick as often as was asked" {
  expect jams_in_100_000(0) == 0 and jams_in_100_000(100) == 100_000

  // This allows half of a percentage point, which is 4 standard deviations.
  expect 19_500 < jams_in_100_000(20) < 20_500
}

test "no two hoppers or seeds give the same loads" {
  var seen = Set<List<Int>>()
  for seed in 1..=3 {
    for hopper in 0..32 {
      var mechanism = Mechanism.new(seed, hopper)
      seen.add(List.filled_by(8, _ => mechanism.portion(50.0).units))
    }
  }

  expect seen.size == 3 * 32
}
