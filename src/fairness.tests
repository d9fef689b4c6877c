import server/scenarios
import ./main { expected, output_for }
import ./samples { fixed, herring_for, sliding, small_depleted, with_shares }

test "closing the fishery isn't recommended for being listed first" with scenarios {
  var draft = small_depleted(years: 15, futures: 200)
  draft.proposals = [
    fixed("Closure", 0),
    with_shares(sliding("Mainland", 900, 1800), [50, 50, 0]),
    with_shares(sliding("North", 900, 1800), [80, 0, 20]),
  ]
  expect output_for(draft) == expected("closure")
}

// A's smallest share is 94.221%, and B's is 94.222%.
test "a near tie goes to the fairer proposal" with scenarios {
  var draft = herring_for(years: 5, futures: 200)
  draft.proposals = [fixed("A", 100_000), with_shares(fixed("B", 100_000), [42.4, 39.8, 17.8])]
  expect output_for(draft) == expected("near_tie")
}

test "of two that are equally fair to different countries, the first wins" with scenarios {
  var draft = herring_for(years: 5, futures: 200)
  draft.proposals = [
    with_shares(fixed("Westward", 100_000), [40, 45, 15]),
    with_shares(fixed("Northward", 100_000), [45, 40, 15]),
  ]
  expect output_for(draft, each("", "--plain")) == expected("equally_fair")
}

test "a proposal that can't win can change the winner, by raising a best catch" with scenarios {
  var draft = herring_for(years: 5, futures: 200)
  draft.proposals = [
    fixed("By shares", 100_000),
    with_shares(fixed("Island deal", 100_000), [43.5, 36.5, 20]),
  ]
  expect output_for(draft).contains("Recommended: Island deal\n")
  draft.proposals.push(with_shares(fixed("Northern claim", 100_000), [60, 30, 10]))
  expect output_for(draft) == expected("raised_best")
}
