import ./examples { cartons }
import ./fit
import ./journey { Stretch }

fn factors(stretches: [Stretch]) -> List<F64> {
  evidence = Evidence.of(stretches)
  fitted = Model(evidence)
  by_unknown(evidence, fitted, fit.best(fitted))
}

test "steady losses widen nothing, and whole cartons count as one event each" {
  expect factors(cartons([1], 10, times: 200)) == [1.0]
  expect factors(cartons([1], 100, times: 20) + cartons([1], 0, times: 180))[0].is_near(100.0, 2.0)
}

test "where whole cartons go astray, a few clean ones say little about another leg" {
  astray = cartons([1], 100, times: 20) + cartons([1], 0, times: 180)
  expect factors(astray + cartons([2], 0, times: 3))[1].is_near(100.0, 2.0)
}
