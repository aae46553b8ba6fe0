import ./samples { overwrite }

test "a mod stays where it is unless another place is better" {
  var lineup = Lineup.of([2, 0, 1], 3)
  expect not lineup.improve([overwrite([0], [1]), overwrite([1], [0])])
  expect lineup.order == [2, 0, 1]
}

test "of two places that are equally good, a mod takes the one that goes by name" {
  (moving, other) = each((0, 1), (1, 0))
  var lineup = Lineup.of([other, 2, moving], 3)
  tie = [overwrite([0], [1]), overwrite([1], [0])]
  expect lineup.improve(tie + [overwrite([moving], [2], files: 2)])
  expect lineup.order == [0, 1, 2]
}
