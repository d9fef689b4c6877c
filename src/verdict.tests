import ./outcome { offer, planned_offer }
import ./samples { chance_of, risk_of }
import ./standings { standing }

// A 5% risk gives 50 collapses in 1,000, and three standard deviations are 20.7.
test "a proposal is only recommended if luck can't explain its margin" {
  expect recommend([offer([1, 1]), offer([9, 9], collapses: 29)], risk_of(5)) == 1
  expect recommend([offer([1, 1]), offer([9, 9], collapses: each(30, 50, 51))], risk_of(5)) == 0
}

test "nothing is recommended if nothing is safe enough" {
  expect recommend([offer([9, 9], collapses: 1)], risk_of(0.01)) is none
  expect recommend([], risk_of(100)) is none
}

test "a tie goes to the proposal that improves on the other, and then to the first" {
  expect recommend([offer([5, 5], lean_years: 1), offer([5, 5]), offer([5, 5])], risk_of(5)) == 1
  expect recommend([offer([0, 0]), offer([0, 0])], risk_of(5)) == 0
}

test "in a tie, one that improves on the first takes its place, ahead of those between" {
  first = offer([5, 5], collapses: 9, lean_years: 1)
  between = offer([5, 5], lean_years: 2)
  better = offer([5, 5], collapses: 9)
  expect recommend([between, better], risk_of(5)) == 0
  expect recommend([first, between, better], risk_of(5)) == 2
}

test "a proposal that may be too slow isn't recommended, and doesn't raise expectations" {
  doubtful = planned_offer(each(0, 743), [1, 900])
  expect recommend([doubtful], chance_of(70)) is none
  expect recommend(
    [planned_offer(744, [10, 9]), planned_offer(999, [8, 10]), doubtful],
    chance_of(70),
  ) == 0
}

test "short years count towards no standing, improvement or recommendation" {
  paid = offer([5, 5])
  short = Outcome { ..paid, short_years: 40 }
  expect standing(short, risk_of(5)) == :acceptable
  expect not improves_on(paid, short) and not improves_on(short, paid)
  expect recommend(each([short, paid], [paid, short]), risk_of(5)) == 0
}
