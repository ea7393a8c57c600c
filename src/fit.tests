import ./evidence { Evidence }
import ./examples { cartons }
import ./stretch { Stretch }

fn best_rates(stretches: [Stretch]) -> List<F64> {
  evidence = Evidence.of(stretches)
  (fitted, hazards) = of(Reading.first(evidence))
  fitted.totals(hazards).map(hazard => loss_rate(hazard).round_to(4))
}

test "a leg by itself loses what its cartons did" {
  expect best_rates(cartons([1], 5) + cartons([1], 15)) == [0.1]
  expect best_rates(cartons([1], 0, entered: 1, times: 1)) == [0.0]
  expect best_rates(cartons([1], 1, entered: 1, times: 1)) == [1.0]
  expect best_rates([]) == []
}

test "losses compound along a route" {
  expect best_rates(cartons([1], 10) + cartons([1, 2], 28)) == [0.1, 0.2]
  expect best_rates(cartons([1, 2, 1], 19) + cartons([2], 0)) == [0.1, 0.0]
}

test "a leg on a better route than its partner's isn't given a negative loss" {
  expect best_rates(cartons([1], 10) + cartons([1, 2], 6)) == [0.08, 0.0]
}

test "the leg that the lossy routes share is blamed, at any scale" {
  (entered, times) = each((10, 1), (100, 20), (1_000_000, 1), (1_000_000, 10_000))
  lossy =
    cartons([1, 3], entered / 10, entered, times) + cartons([1, 4], entered / 10, entered, times)
  clean = cartons([2, 3], 0, entered, times) + cartons([2, 4], 0, entered, times)
  expect best_rates(lossy + clean) == [0.1, 0.0, 0.0, 0.0]

  // Without the clean routes, it's still the simplest explanation.
  expect best_rates(lossy) == [0.1, 0.0, 0.0]
}
