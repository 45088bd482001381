expect inverse_distance([7]) == [whole]
expect inverse_distance([1000, 1000]) == [500_000_000, 500_000_000]
expect inverse_distance([1000, 3000]) == [749_999_999, 250_000_001]
expect inverse_distance([0, 1]) == [500_000_000, 500_000_000]

expect mean([10, 20], [750_000_000, 250_000_000]) == 12.5
expect mean([0.01, 0.02], [500_000_000, 500_000_000]) == 0.02
expect mean([-0.01, -0.02], [500_000_000, 500_000_000]) == -0.01
expect mean([-0.01, -0.02], [400_000_000, 600_000_000]) == -0.02

test "a far neighbor still counts beside thousands of near ones" {
  distances = List.filled(9_998, Distance(0)) + [Distance(units.max_distance)]
  expect inverse_distance(distances).last() is some(weight) and weight > 0
}

test "the weights and the mean agree with the textbook formula" (
  first: (Distance, Reading),
  others: List<(Distance, Reading)>,
) {
  neighbors = [first] + others
  inverses = neighbors.map(((distance, _)) => 1.0 / F64(max(distance, 1)))
  weights = inverse_distance(neighbors.map(((distance, _)) => distance))
  var exact_mean = 0.0
  for at, (_, reading) in neighbors {
    share = F64(weights[at]) / F64(whole)

    // An inverse is kept to five digits across half of the globe, and to more nearby.
    expect (share - inverses[at] / inverses.sum()).abs() < 0.00002
    exact_mean += share * F64(reading)
  }

  estimate = mean(neighbors.map(((_, reading)) => reading), weights)
  expect (F64(estimate) - exact_mean).abs() < 0.00501
}
