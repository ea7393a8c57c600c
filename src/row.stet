// How well a guess explains what was kept and lost of some units or cartons that went the same way.
//
// A recount shows how much was missing at some point during a visit, but not how much of the visit
// came before it. So it's put wherever in the visit it fits the guess best. If that's at one end,
// it divides the row into two spans, and anywhere else it fits exactly and adds nothing. Either
// way, the visit's hazard counts once, and the misfit stays convex.
import ./hazard { Term, hazard_of, loss_rate }
import ./newton { Matrix }

// This much had been lost by some point from `earliest` to `latest`, which are positions in a row's
// terms.
pub data Gate { earliest: Int, latest: Int, lost: F64 = 0.0 }

// Its terms and gates are in the route's order. It's open if nothing is known after its last gate.
pub data Row {
  terms: List<Term>,
  gates: List<Gate>,
  kept: F64 = 0.0,
  lost: F64 = 0.0,
  is_open: Bool = false,
}

pub fn Row.misfit(self, hazards: [F64]) -> F64 {
  var misfit = 0.0
  @each_span(hazards, span => misfit += span.misfit(hazards))
  misfit
}

pub fn Row.add_slope(self, edit slope: List<F64>, hazards: [F64], weight: F64) {
  @each_span(hazards, span => span.add_slope(edit slope, hazards, weight))
}

pub fn Row.add_curvature(self, edit curvature: Matrix, hazards: [F64], weight: F64) {
  @each_span(hazards, span => span.add_curvature(edit curvature, hazards, weight))
}

// A gate that has been put at this position in the terms, or an end of the row.
data Pin { at: Int, lost: F64 }

fn Row.each_span(self, hazards: [F64], visit: fn(Span)) {
  if @gates.is_empty() {
    return visit(Span { terms: @terms, kept: @kept, lost: @lost })
  }

  (start, end) = (Pin { at: 0, lost: 0.0 }, Pin { at: @terms.size, lost: @lost })
  @divide(hazards, start, @gates, end, @is_open, visit)
}

// The best fit spreads the guess's loss between two pins just as the counts did. The gate that's
// farthest from allowing that has to go at its nearer end, and the same then holds on each side of
// it. This is the taut string method.
fn Row.divide(
  self,
  hazards: [F64],
  start: Pin,
  gates: [Gate],
  end: Pin,
  is_open: Bool,
  visit: fn(Span),
) {
  decreases gates.size

  var worst: (Int, Pin)? = none, farthest = 0.0
  for i, gate in gates {
    // In an open row, it's as if all that was kept were lost after the last gate.
    (before, after) =
      (gate.lost - start.lost, end.lost - gate.lost + if is_open { @kept } else { 0.0 })
    for (edge, sign) in [(gate.earliest, 1.0), (gate.latest, -1.0)] {
      at = edge.clamp(start.at, end.at)
      early = hazard_of(@terms[start.at..at], hazards)
      late = if is_open { 1.0 } else { loss_rate(hazard_of(@terms[at..end.at], hazards)) }

      // Comparing the two sides, and not one with the total, keeps a tiny hazard from being rounded
      // away.
      distance = sign * (loss_rate(early) * after - (-early).exp() * late * before)
      if distance > farthest {
        (worst, farthest) = ((i, Pin { at, lost: gate.lost }), distance)
      }
    }
  }

  if worst is some((i, pin)) {
    // allow(deep-input): each level has fewer gates, and a shipment has at most 50 stops.
    @divide(hazards, start, gates[..i], pin, false, visit)
    @divide(hazards, pin, gates[i + 1..], end, is_open, visit)
  } else if not is_open {
    (kept, lost) = (@kept + (@lost - end.lost), end.lost - start.lost)
    visit(Span { terms: @terms[start.at..end.at], kept, lost })
  }
}

// A part of a row that was counted at each end.
type Span { terms: [Term], kept: F64, lost: F64 }

// Minus the log likelihood, counted from its least possible value so that the total stays small.
fn Span.misfit(self, hazards: [F64]) -> F64 {
  (units, hazard) = (@kept + @lost, hazard_of(@terms, hazards))
  of_kept = if @kept > 0.0 { @kept * (hazard + (@kept / units).ln()) } else { 0.0 }
  of_lost = if @lost > 0.0 { @lost * (@lost / units / loss_rate(hazard)).ln() } else { 0.0 }
  of_kept + of_lost
}

fn Span.add_slope(self, edit slope: List<F64>, hazards: [F64], weight: F64) {
  pull = if @lost > 0.0 { @lost / hazard_of(@terms, hazards).expm1() } else { 0.0 }
  for term in @terms { slope[term.at] += term.times * weight * (@kept - pull) }
}

fn Span.add_curvature(self, edit curvature: Matrix, hazards: [F64], weight: F64) {
  if @lost == 0.0 { return }
  odds = 1.0 / hazard_of(@terms, hazards).expm1()
  bend = weight * @lost * odds * (1.0 + odds)
  for i, a in @terms {
    curvature.add(a.at, a.at, bend * a.times * a.times)
    for b in @terms[i + 1..] {
      // The matrix only keeps one of each pair of cells, but both of these are on its diagonal.
      copies = if a.at == b.at { 2.0 } else { 1.0 }
      curvature.add(min(a.at, b.at), max(a.at, b.at), copies * bend * a.times * b.times)
    }
  }
}

// Returns rows with the same misfit, in which all those that lost nothing are one. Each of those
// only costs a multiple of its hazards, and with many routes they're most of the rows.
pub fn condensed(take rows: List<Row>) -> List<Row> {
  var rest = List<Row>(), times = Map<Int, F64>()
  for each in take rows {
    if each.lost > 0.0 or each.is_open {
      rest.push(each)
    } else {
      for term in each.terms { times.get_or_insert(term.at, 0.0) += each.kept * term.times }
    }
  }

  if not times.is_empty() {
    rest.push(Row { terms: times.map((at, sum) => Term { at, times: sum }), gates: [], kept: 1.0 })
  }

  rest
}
