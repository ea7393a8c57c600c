import ./evidence { Evidence }
import ./examples { cartons }
import ./fit
import ./stretch { Stretch }

fn factors(stretches: [Stretch]) -> List<F64> {
  evidence = Evidence.of(stretches)
  first = Reading.first(evidence)
  (fitted, best) = fit.of(first)
  by_unknown(first, fitted, best)
}

test "steady losses widen nothing, and handfuls count as one event each" {
  expect factors(cartons([1], 10, times: 200)) == [1.0]
  expect factors(cartons([1], 10, times: 20) + cartons([1], 0, times: 180))[0].is_near(9.1, 0.2)
}

test "where handfuls are taken, a few clean cartons say less about another leg" {
  robbed = cartons([1], 10, times: 20) + cartons([1], 0, times: 180)
  expect factors(robbed + cartons([2], 0, times: 3))[1].is_near(9.1, 0.2)
}

test "cartons that vanish don't make steady losses look like clumps" {
  expect factors(cartons([1], 10, times: 200) + cartons([1], 100, times: 20)) == [1.0]
}
