import ./outcome { offer, planned_offer, with_rebuilt }

test "an improvement helps someone and hurts nobody" {
  base = offer([5, 5], collapses: 10, lean_years: 2)
  expect improves_on(offer([5, 6], collapses: 10, lean_years: 2), base)
  expect improves_on(offer([5, 5], collapses: 9, lean_years: 2), base)
  expect improves_on(offer([5, 5], collapses: 10, lean_years: 1.99), base)
  expect not improves_on(base, base)
  expect not improves_on(offer([900, 4]), base)
  expect not improves_on(offer([9, 9], collapses: 11), base)
  expect not improves_on(offer([9, 9], lean_years: 2.01), base)
}

test "an improvement rebuilds no fewer futures, and leaves nobody less before the deadline" {
  base = planned_offer(800, [5, 5])
  sooner = with_rebuilt(offer([5, 5]), 800, early_tons: [0, 1])
  expect improves_on(each(sooner, planned_offer(801, [5, 5])), base)
  expect not improves_on(planned_offer(799, [9, 9]), base)
  expect not improves_on(planned_offer(999, [9, 9]), sooner)
}
