// A bagger's choices. They decide how much is wasted, but the Weigher's rules don't depend on them.
part proofs/policy

import ./combination
import ./grams { Grams }
import ./weigher { Offer, has_no_repeats }

pub data Choice { hoppers: List<Size>, giveaway: Grams, has_aging_load: Bool = false }

// Returns the offers that make up `shortfall` with the least giveaway, and favors older ones in a
// tie. But if the oldest was filled by `aging_since`, it's always among them, since that usually
// costs a few tenths of a gram, and discarding it would cost the whole load.
pub fn choose(offers: [Offer], shortfall: Grams, aging_since: Duration) -> Choice? {
  claim if result is some(choice) { makes_up(choice, offers, shortfall.units) }

  // If any load is aging, one of the oldest is used, and no choice with that one is lighter.
  claim if result is some(choice) {
    choice.has_aging_load == offers.any(offer => offer.load.filled_at <= aging_since)
      and if choice.has_aging_load {
        any offer in offers {
          is_oldest(offer, offers)
            and choice.hoppers.has(offer.hopper)
            and every rival: List<Size> {
              if rival.has(offer.hopper) { beats(result, rival, offers, shortfall.units) }
            }
        }
      }
  }

  // If any hoppers would do as well, there's a choice, and it's no heavier than they are.
  claim every rival: List<Size> {
    if uses_aging(rival, offers, aging_since) { beats(result, rival, offers, shortfall.units) }
  }

  newest_first = offers.sorted_by(offer => -offer.load.filled_at)
  prove every hoppers: List<Size> {
    weight_of(offers, hoppers) == weight_of(newest_first, hoppers)
  }

  prove if has_no_repeats(offers) { has_no_repeats(newest_first) }
  if newest_first.last() is some(oldest) and oldest.load.filled_at <= aging_since {
    others = newest_first[..newest_first.size - 1]
    prove is_oldest(oldest, offers) and offers.has(oldest)
    prove every hoppers: List<Size> {
      weight_of(newest_first, hoppers)
        == weight_of(others, hoppers)
          + if hoppers.has(oldest.hopper) { oldest.load.weight.units } else { 0 }
    }

    rest = try least_giveaway(others, shortfall - oldest.load.weight)
    spec picked = rest.hoppers
    hoppers = (rest.hoppers + [oldest.hopper]).sorted()
    proof same_weight(others, hoppers, picked)
    return Choice { hoppers, giveaway: rest.giveaway, has_aging_load: true }
  }

  least_giveaway(newest_first, shortfall)
}

fn least_giveaway(offers: [Offer], needed: Grams) -> Choice? {
  claim if result is some(choice) {
    makes_up(choice, offers, needed.units) and not choice.has_aging_load
  }

  claim every rival: List<Size> { beats(result, rival, offers, needed.units) }

  portions = offers.map(offer => offer.load.weight)
  prove every rival: List<Size> {
    combination.can_make(portions, offers.size, weight_of(offers, rival))
  } by {
    is_searched(offers, rival, offers.size)
  }

  found = try combination.lightest(portions, needed)
  var hoppers = found.picks.map(pick => offers[pick].hopper)
  spec picked = hoppers
  hoppers.sort()
  proof weight_of_picks(offers, found.picks)
  prove is_permutation(picked, hoppers)
  proof same_weight(offers, picked, hoppers)
  Choice { hoppers, giveaway: found.weight - needed }
}

spec fn weight_of(offers: [Offer], hoppers: [Size]) -> Int {
  offers.sum(offer => if hoppers.has(offer.hopper) { offer.load.weight.units } else { 0 })
}

// The chosen hoppers were all offered, and hold what's needed and just the giveaway more.
spec fn makes_up(choice: Choice, offers: [Offer], needed: Int) -> Bool {
  (every hopper in choice.hoppers {
    any offer in offers { offer.hopper == hopper }
  })
    and choice.giveaway >= 0
    and if has_no_repeats(offers) {
      weight_of(offers, choice.hoppers) == needed + choice.giveaway.units
    }
}

// The search is proved for any total that fits in an Int, and a machine holds about a ton at most.
spec fn beats(choice: Choice?, rival: [Size], offers: [Offer], needed: Int) -> Bool {
  if needed <= weight_of(offers, rival) <= Int.max_value() {
    choice is some(made) and needed + made.giveaway.units <= weight_of(offers, rival)
  }
}

spec fn is_oldest(offer: Offer, offers: [Offer]) -> Bool {
  every other in offers { offer.load.filled_at <= other.load.filled_at }
}

spec fn uses_aging(hoppers: [Size], offers: [Offer], aging_since: Duration) -> Bool {
  every offer in offers {
    if is_oldest(offer, offers) and offer.load.filled_at <= aging_since {
      hoppers.has(offer.hopper)
    }
  }
}

pub data Patience {
  limit: Duration,     // This is counted from when the bag first had a choice.
  good_enough: Grams,  // A choice that gives away no more than this is taken at once.
}

// Decides between a good combination now and the chance of a better one soon.
pub fn Patience.holds_out(self, choice: Choice, waited: Duration, is_more_coming: Bool) -> Bool {
  choice.giveaway > @good_enough
    and waited < @limit
    and is_more_coming
    and not choice.has_aging_load
}
