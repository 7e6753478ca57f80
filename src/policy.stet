// A bagger's choices. They decide how much is wasted, but the Weigher's rules don't depend on them.
import ./combination
import ./grams { Grams }
import ./weigher { Offer }

pub data Choice { hoppers: List<Size>, giveaway: Grams, has_aging_load: Bool = false }

// Returns the offers that make up `shortfall` with the least giveaway, and favors older ones in a
// tie. But if the oldest was filled by `aging_since`, it's always among them, since that usually
// costs a few tenths of a gram, and discarding it would cost the whole load.
pub fn choose(offers: [Offer], shortfall: Grams, aging_since: Duration) -> Choice? {
  var newest_first = offers.sorted_by(offer => -offer.load.filled_at)
  var hoppers = List<Size>(), needed = shortfall
  if newest_first.last() is some(oldest) and oldest.load.filled_at <= aging_since {
    hoppers.push(oldest.hopper)
    needed -= oldest.load.weight
    _ = newest_first.pop()
  }

  has_aging_load = not hoppers.is_empty()
  found = try combination.lightest(newest_first.map(offer => offer.load.weight), needed)
  for pick in found.picks { hoppers.push(newest_first[pick].hopper) }
  Choice { hoppers: hoppers.sorted(), giveaway: found.weight - needed, has_aging_load }
}

pub data Patience {
  limit: Duration,     // This is counted from when the bag first had a choice.
  good_enough: Grams,  // A choice that gives away no more than this is taken at once.
}

// Decides between a good combination now and the chance of a better one soon.
pub fn Patience.holds_out(self, choice: Choice, waited: Duration, is_more_coming: Bool) -> Bool {
  choice.giveaway > @good_enough
    and waited < @limit
    and is_more_coming
    and not choice.has_aging_load
}
