import random

// Four visits with their own hazards. The second and the third each have a recount.
fn any_row(edit rng: random.Rng) -> Row {
  [first, second, third] =
    List.filled_by(3, _ => F64([0, 1, 5, 20][rng.below(4)])) else panic("there are three")
  is_open = rng.chance(0.3)
  Row {
    terms: List.filled_by(4, at => Term { at, times: 1.0 }),
    gates: [
      Gate { earliest: 1, latest: 2, lost: first },
      Gate { earliest: 2, latest: 3, lost: first + second },
    ],
    kept: 50.0,
    lost: if is_open { first + second } else { first + second + third },
    is_open,
  }
}

fn any_hazards(edit rng: random.Rng) -> List<F64> {
  List.filled_by(4, _ => 0.01 + 0.2 * rng.float())
}

// The misfit of the three parts, if these shares of the two visits came before their recounts.
fn plain_misfit(counts: Row, hazards: [F64], early: F64, late: F64) -> F64 {
  parts = [
    (hazards[0] + early * hazards[1], 0.0, counts.gates[0].lost),
    ((1.0 - early) * hazards[1] + late * hazards[2], counts.gates[0].lost, counts.gates[1].lost),
    ((1.0 - late) * hazards[2] + hazards[3], counts.gates[1].lost, counts.lost),
  ]

  parts[..if counts.is_open { 2 } else { 3 }].sum(((hazard, before, after)) => {
    (entered, lost) = (counts.kept + counts.lost - before, after - before)
    (entered - lost) * (hazard + (1.0 - lost / entered).ln())
      + if lost > 0.0 { lost * (lost / entered / (1.0 - (-hazard).exp())).ln() } else { 0.0 }
  })
}

test "recounts are put where a search of every pair of places finds that they fit best" (
  seed: u32,
) {
  var rng = random.new(seed)
  (counts, hazards) = (any_row(edit rng), any_hazards(edit rng))
  misfits = List.filled_by(
    101 * 101,
    i => plain_misfit(counts, hazards, F64(i / 101) / 100.0, F64(i % 101) / 100.0),
  )
  least = misfits.min() else panic("the grid isn't empty")
  expect least - 0.02 < counts.misfit(hazards) < least + 1e-9
}

test "a row's slope is that of its misfit" (seed: u32) {
  var rng = random.new(seed), slope = List.filled(4, 0.0)
  (counts, hazards) = (any_row(edit rng), any_hazards(edit rng))
  counts.add_slope(edit slope, hazards, 1.0)
  for at in 0..4 {
    moved = List.filled_by(4, i => if i == at { hazards[i] + 1e-8 } else { hazards[i] })
    expect slope[at].is_near((counts.misfit(moved) - counts.misfit(hazards)) / 1e-8, 0.01)
  }
}
