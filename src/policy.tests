import ./grams { Portion }
import ./weigher { Load }

fn offer(hopper: Size, weight: Portion, filled_at: Duration) -> Offer {
  Offer { hopper, load: Load { weight, filled_at } }
}

fn three_offers() -> List<Offer> { [offer(2, 12.0, 5s), offer(4, 13.5, 1s), offer(7, 13.0, 4s)] }

test "while all is fresh, the least giveaway wins" {
  expect choose(three_offers(), 25.0, aging_since: 0s) == Choice { hoppers: [2, 7], giveaway: 0.0 }
}

test "an aging load is used, even though it gives more away" {
  expect choose(three_offers(), 25.0, aging_since: 1s)
    == Choice { hoppers: [2, 4], giveaway: 0.5, has_aging_load: true }
  expect choose(three_offers(), 12.0, aging_since: 1s)
    == Choice { hoppers: [4], giveaway: 1.5, has_aging_load: true }
}

test "a tie goes to the older load" {
  offers = [offer(0, 12.0, 5s), offer(1, 12.0, 3s), offer(2, 12.0, 4s)]
  expect choose(offers, 12.0, aging_since: 0s) == Choice { hoppers: [1], giveaway: 0.0 }
}

test "there's no choice if all of the offers fall short" {
  expect choose(three_offers(), 38.6, aging_since: each(0s, 1s)) is none
  expect choose([], 0.1, aging_since: 0s) is none
}

test "a choice may reach the upper weight, and not pass it" {
  expect choose(three_offers(), 24.5, aging_since: 0s, max_over: 0.5)
    == Choice { hoppers: [2, 7], giveaway: 0.5 }
  expect choose(three_offers(), 24.5, aging_since: each(0s, 1s, 5s), max_over: 0.4) is none
}

test "an aging load that fits nothing gives way to the next oldest" {
  offers = three_offers() + [offer(9, 12.9, 6s)]
  expect choose(offers, 24.9, aging_since: 4s, max_over: 0.6)
    == Choice { hoppers: [2, 4], giveaway: 0.6, has_aging_load: true }
  expect choose(offers, 24.9, aging_since: 4s, max_over: 0.5)
    == Choice { hoppers: [2, 7], giveaway: 0.1, has_aging_load: true }
}

test "if no aging load fits, the choice is as though none were aging" {
  expect choose(three_offers(), 24.8, aging_since: 1s, max_over: 0.5)
    == Choice { hoppers: [2, 7], giveaway: 0.2 }
}

test "of equally old aging loads, the last one that fits is used" {
  offers = [offer(0, 12.0, 1s), offer(1, 12.3, 1s), offer(2, 12.6, 1s)]
  expect choose(offers, 12.0, aging_since: 1s, max_over: each(none, 0.6))?.hoppers == [2]
  expect choose(offers, 12.0, aging_since: 1s, max_over: 0.5)?.hoppers == [1]
}

test "a bagger holds out only while that may pay" {
  patience = Patience { limit: 400ms, good_enough: 0.1 }
  poor = Choice { hoppers: [0], giveaway: 0.2 }
  expect patience.holds_out(poor, waited: 399ms, is_more_coming: true)
  expect not patience.holds_out(poor, waited: 400ms, is_more_coming: true)
  expect not patience.holds_out(poor, waited: 0s, is_more_coming: false)
  expect not patience.holds_out(Choice { ..poor, giveaway: 0.1 }, 0s, true)
  expect not patience.holds_out(Choice { ..poor, has_aging_load: true }, 0s, true)
}

test "the oldest load is ejected, once the offers weigh as much as the label" {
  expect load_to_eject(three_offers(), 38.5) == offer(4, 13.5, 1s)
  expect load_to_eject(three_offers(), 38.6) is none
  expect load_to_eject([], 0.1) is none
}

test "of equally old loads, the lowest-numbered hopper's is ejected" {
  offers = [offer(5, 12.0, 3s), offer(1, 13.0, 3s), offer(0, 12.0, 4s), offer(6, 11.0, 3s)]
  expect load_to_eject(offers, 25.0)?.hopper == 1
}
