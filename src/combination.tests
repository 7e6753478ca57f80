test "just over the target beats just under it" {
  expect lightest([10.0, 14.9, 15.2, 20.0], 25.0) == Combination { picks: [0, 2], weight: 25.2 }
}

test "a tenth of a gram short is no combination" {
  expect lightest([10.0, 14.9], 25.0) is none
  expect lightest([], 0.1) is none
}

test "a tie goes to the later portions" {
  expect lightest([12.0, 12.0, 12.0], 20.0) == Combination { picks: [1, 2], weight: 24.0 }
}

type Tenths = Int where 1 <= it <= 200
type FewPortions = List<Tenths> where it.size <= 10

test "matches trying every subset" (tenths: FewPortions, target: Tenths, scale: u8) {
  needed = target * (1 + scale % 4)
  var totals: List<Int> = [0]
  for portion in tenths { totals.append(totals.map(total => total + portion)) }

  found = lightest(tenths.map(portion => Portion(Grams.units(portion))), Grams.units(needed))
  expect found?.weight.units == totals.filter(total => total >= needed).min()
}
