// These lemmas join the search, which picks positions in a list, to choices, which name hoppers.
part of policy

// The weight of any hoppers is one of the totals that the search covers.
proof fn is_searched(offers: [Offer], hoppers: [Size], count: Int) {
  require 0 <= count <= offers.size
  claim combination.can_make(
    offers.map(offer => offer.load.weight),
    count,
    weight_of(offers[..count], hoppers),
  )

  if count > 0 { is_searched(offers, hoppers, count - 1) }
}

proof fn same_weight(offers: [Offer], a: [Size], b: [Size]) {
  claim if (every offer in offers { a.has(offer.hopper) == b.has(offer.hopper) }) {
    weight_of(offers, a) == weight_of(offers, b)
  }
}

proof fn one_more_hopper(offers: [Offer], hoppers: [Size], at: Int) {
  require has_no_repeats(offers), 0 <= at < offers.size, not hoppers.has(offers[at].hopper)
  claim weight_of(offers, hoppers + [offers[at].hopper])
    == weight_of(offers, hoppers) + offers[at].load.weight.units
}

proof fn weight_of_picks(offers: [Offer], picks: [Size]) {
  require every pick in picks { pick < offers.size }
  require every at in 1..picks.size { picks[at - 1] < picks[at] }
  claim if has_no_repeats(offers) {
    weight_of(offers, picks.map(pick => offers[pick].hopper))
      == picks.sum(pick => offers[pick].load.weight.units)
  }

  if has_no_repeats(offers) and picks.last() is some(last) {
    earlier = picks[..picks.size - 1]
    weight_of_picks(offers, earlier)
    one_more_hopper(offers, earlier.map(pick => offers[pick].hopper), last)
  }
}
