// A bagger's choices. They decide how much is wasted, but the Weigher's rules don't depend on them.
part proofs/policy

import ./combination
import ./grams { Giveaway, Grams }
import ./weigher { Offer, has_no_repeats }

pub data Choice { hoppers: List<Size>, giveaway: Grams, has_aging_load: Bool = false }

// Returns the offers that make up `shortfall` with the least giveaway, which is at most `max_over`,
// and favors older ones in a tie. But if any that were filled by `aging_since` can be used, the
// oldest of those is always among them, since that usually costs a few tenths of a gram, and
// discarding it would cost the whole load.
pub fn choose(
  offers: [Offer],
  shortfall: Grams,
  aging_since: Duration,
  max_over: Giveaway? = none,
) -> Choice? {
  claim if result is some(choice) {
    makes_up(choice, offers, shortfall.units) and is_allowed(choice.giveaway.units, max_over)
  }

  // If any hoppers would fit, there's a choice.
  claim every rival: List<Size> {
    if fits(rival, offers, shortfall.units, max_over) { result is not none }
  }

  claim if result is some(choice) {
    is_best(choice, offers, shortfall.units, aging_since, max_over)
  }

  newest_first = offers.sorted_by(offer => -offer.load.filled_at)
  prove every hoppers: List<Size> {
    weight_of(offers, hoppers) == weight_of(newest_first, hoppers)
  }

  choose_in_order(newest_first, shortfall, aging_since, max_over)
}

fn choose_in_order(
  newest_first: [Offer],
  shortfall: Grams,
  aging_since: Duration,
  max_over: Giveaway?,
) -> Choice? {
  proved require is_newest_first(newest_first)
  claim if result is some(choice) {
    makes_up(choice, newest_first, shortfall.units) and is_allowed(choice.giveaway.units, max_over)
  }

  claim every rival: List<Size> {
    if fits(rival, newest_first, shortfall.units, max_over) { result is not none }
  }

  claim if result is some(choice) {
    is_best(choice, newest_first, shortfall.units, aging_since, max_over)
  }

  if newest_first.last() is some(oldest) and oldest.load.filled_at <= aging_since {
    others = newest_first[..newest_first.size - 1]
    prove every hoppers: List<Size> {
      weight_of(newest_first, hoppers)
        == weight_of(others, hoppers)
          + if hoppers.has(oldest.hopper) { oldest.load.weight.units } else { 0 }
    }

    rest = try least_giveaway(others, shortfall - oldest.load.weight)

    // If the lightest combination with this load is too heavy, they all are, so it's left out.
    if rest.is_too_heavy(max_over) {
      prove is_ruled_out(oldest, newest_first, shortfall.units, max_over)
      return choose_in_order(others, shortfall, aging_since, max_over)
    }

    spec picked = rest.hoppers
    hoppers = (rest.hoppers + [oldest.hopper]).sorted()
    proof same_weight(others, hoppers, picked)
    return Choice { hoppers, giveaway: rest.giveaway, has_aging_load: true }
  }

  lightest = try least_giveaway(newest_first, shortfall)
  if lightest.is_too_heavy(max_over) { none } else { lightest }
}

fn Choice.is_too_heavy(self, max_over: Giveaway?) -> Bool {
  max_over is some(most) and @giveaway > most
}

fn least_giveaway(offers: [Offer], needed: Grams) -> Choice? {
  claim if result is some(choice) {
    makes_up(choice, offers, needed.units) and not choice.has_aging_load
  }

  claim every rival: List<Size> { beats(result, rival, offers, needed.units) }

  portions = offers.map(offer => offer.load.weight)
  prove every rival: List<Size> {
    combination.can_make(portions, offers.size, weight_of(offers, rival))
  } by {
    is_searched(offers, rival, offers.size)
  }

  found = try combination.lightest(portions, needed)
  var hoppers = found.picks.map(pick => offers[pick].hopper)
  spec picked = hoppers
  hoppers.sort()
  proof weight_of_picks(offers, found.picks)
  prove is_permutation(picked, hoppers)
  proof same_weight(offers, picked, hoppers)
  Choice { hoppers, giveaway: found.weight - needed }
}

spec fn weight_of(offers: [Offer], hoppers: [Size]) -> Int {
  offers.sum(offer => if hoppers.has(offer.hopper) { offer.load.weight.units } else { 0 })
}

// The chosen hoppers were all offered, and hold what's needed and just the giveaway more.
spec fn makes_up(choice: Choice, offers: [Offer], needed: Int) -> Bool {
  (every hopper in choice.hoppers {
    any offer in offers { offer.hopper == hopper }
  })
    and choice.giveaway >= 0
    and if has_no_repeats(offers) {
      weight_of(offers, choice.hoppers) == needed + choice.giveaway.units
    }
}

// The search is proved for any total that fits in an Int, and a machine holds about a ton at most.
spec fn beats(choice: Choice?, rival: [Size], offers: [Offer], needed: Int) -> Bool {
  if needed <= weight_of(offers, rival) <= Int.max_value() {
    choice is some(made) and needed + made.giveaway.units <= weight_of(offers, rival)
  }
}

spec fn is_newest_first(offers: [Offer]) -> Bool {
  every i in 0..offers.size {
    every j in 0..i { offers[i].load.filled_at <= offers[j].load.filled_at }
  }
}

spec fn is_allowed(giveaway: Int, max_over: Giveaway?) -> Bool {
  if max_over is some(most) { giveaway <= most.units }
}

spec fn fits(hoppers: [Size], offers: [Offer], needed: Int, max_over: Giveaway?) -> Bool {
  needed <= weight_of(offers, hoppers) <= Int.max_value()
    and is_allowed(weight_of(offers, hoppers) - needed, max_over)
}

// There's an upper weight, and this load is in no combination that fits.
spec fn is_ruled_out(offer: Offer, offers: [Offer], needed: Int, max_over: Giveaway?) -> Bool {
  max_over is not none and every rival: List<Size> {
    if rival.has(offer.hopper) { not fits(rival, offers, needed, max_over) }
  }
}

// The choice is the lightest with the oldest aging load that isn't ruled out. If there's no such
// load, it's the lightest of all.
spec fn is_best(
  choice: Choice,
  offers: [Offer],
  needed: Int,
  aging_since: Duration,
  max_over: Giveaway?,
) -> Bool {
  if choice.has_aging_load {
    any used in offers {
      used.load.filled_at <= aging_since
        and choice.hoppers.has(used.hopper)
        and (every offer in offers {
          if offer.load.filled_at < used.load.filled_at {
            is_ruled_out(offer, offers, needed, max_over)
          }
        })
        and every rival: List<Size> {
          if rival.has(used.hopper) { beats(choice, rival, offers, needed) }
        }
    }
  } else {
    (every offer in offers {
      if offer.load.filled_at <= aging_since { is_ruled_out(offer, offers, needed, max_over) }
    }) and every rival: List<Size> { beats(choice, rival, offers, needed) }
  }
}

// Returns the load to dump or send back when nothing fits an empty bag, or none if the offers are
// just too few.
pub fn load_to_eject(offers: [Offer], label: Grams) -> Offer? {
  claim if label > 0 {
    (result is not none) == (offers.sum(offer => offer.load.weight.units) >= label.units)
  }

  // It's the oldest, and from the lowest-numbered hopper in a tie.
  claim if result is some(ejected) {
    offers.has(ejected) and every offer in offers {
      ejected.load.filled_at < offer.load.filled_at
        or (ejected.load.filled_at == offer.load.filled_at and ejected.hopper <= offer.hopper)
    }
  }

  if offers.sum(offer => Grams(offer.load.weight)) < label { return none }
  offers.min_by(offer => (offer.load.filled_at, offer.hopper))
}

pub data Patience {
  limit: Duration,     // This is counted from when the bag first had a choice.
  good_enough: Grams,  // A choice that gives away no more than this is taken at once.
}

// Decides between a good combination now and the chance of a better one soon.
pub fn Patience.holds_out(self, choice: Choice, waited: Duration, is_more_coming: Bool) -> Bool {
  choice.giveaway > @good_enough
    and waited < @limit
    and is_more_coming
    and not choice.has_aging_load
}
