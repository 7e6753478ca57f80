// Finds the portions that add up to a target with the least to spare.
import ./grams { Grams, Portion }

pub data Combination {
  picks: List<Size> = [],  // These are positions in the list of portions, in rising order.
  weight: Grams = 0,
}

// Says whether some of the first `count` portions add up to exactly `total`.
pub spec fn can_make(portions: [Portion], count: Int, total: Int) -> Bool {
  claim if result { total >= 0 }

  if count <= 0 or count > portions.size { return total == 0 }
  can_make(portions, count - 1, total)
    or can_make(portions, count - 1, total - portions[count - 1].units)
}

// Returns the lightest combination that weighs at least `target`, or none if there isn't one. In a
// tie, it prefers portions that are later in the list.
pub fn lightest(portions: [Portion], target: Grams) -> Combination? {
  // The answer reaches the target, and weighs what it says. No portion is used twice.
  claim if result is some(found) {
    found.weight >= target and adds_up(found, portions, portions.size)
  }

  // If any combination reaches the target, there's an answer, and it's no heavier.
  claim every total: Int {
    if total >= target.units and can_make(portions, portions.size, total) {
      result is some(found) and found.weight.units <= total
    }
  }

  lightest_of_first(portions, portions.size, target)
}

spec fn adds_up(found: Combination, portions: [Portion], count: Int) -> Bool {
  (every pick in found.picks { pick < count and pick < portions.size })
    and (every at in 1..found.picks.size { found.picks[at - 1] < found.picks[at] })
    and found.weight.units == found.picks.sum(pick => portions[pick].units)
}

// A branch ends as soon as it reaches the target, so the search only visits combinations of a few
// portions, and not every subset.
fn lightest_of_first(portions: [Portion], count: Size, target: Grams) -> Combination? {
  require count <= portions.size
  claim if result is some(found) { found.weight >= target and adds_up(found, portions, count) }
  claim every total: Int {
    if total >= target.units and can_make(portions, count, total) {
      result is some(found) and found.weight.units <= total
    }
  }

  if target <= 0 { return Combination {} }
  if count == 0 { return none }

  // If the target is out of reach with the last portion, it's out of reach without it too.
  last = count - 1
  var with_last = try lightest_of_first(portions, last, target - portions[last])
  with_last.picks.push(last)
  with_last.weight += portions[last]
  if with_last.weight == target { return with_last }

  without_last = lightest_of_first(portions, last, target) else return with_last
  if without_last.weight < with_last.weight { without_last } else { with_last }
}
