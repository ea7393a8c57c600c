// Finds the handover where an extra count would best separate the remaining explanations.
//
// A count tells the loss before it from the loss after it. So it's worth most where the
// explanations disagree about both, where many units pass, and where it cuts the suspects into even
// halves.
import ./evidence { Evidence, Lane }
import ./explanations { Explanations }
import ./hazard { loss_rate }

// The least and the most that the explanations lose on some legs, as rates.
pub data Range { low: F64, high: F64 }

// The count goes between `before` and `after`, which make up the lane where it tells most.
pub data Place { before: List<Int>, after: List<Int>, loss_before: Range }

// A difference that the report's rates are too coarse to show.
const negligible = 1e-4

data Cut { lane: Int, at: Int, loss_before: Range, worth: F64 }

// Whether the cut has some of its lane's legs on each side.
spec fn is_inside(cut: Cut, lanes: [Lane]) -> Bool {
  0 <= cut.lane < lanes.size and 0 < cut.at < lanes[cut.lane].legs.size
}

// Returns none if no handover divides a loss that's in doubt.
pub fn best_place(evidence: Evidence, found: Explanations) -> Place? {
  claim if result is some(place) {
    place.before.size > 0
      and place.after.size > 0
      and evidence.lanes.any(lane => lane.legs == place.before + place.after)
  }

  // A count at one handover serves every lane that passes it.
  var cuts_at = Map<(Int, Int), List<Cut>>()
  doubts = Doubts(evidence, found)
  for index, lane in evidence.lanes {
    invariant every _, cuts in cuts_at {
      every cut in cuts { is_inside(cut, evidence.lanes) }
    }

    if lane.lost() == 0 { continue }
    for cut in doubts.cuts_of(index) {
      cuts_at.get_or_insert((lane.legs[cut.at - 1], lane.legs[cut.at]), []).push(cut)
    }
  }

  handovers = cuts_at.values()
  cuts = try handovers.max_by(each => each.sum(cut => cut.worth))
  cut = try cuts.max_by(each => each.worth)
  legs = evidence.lanes[cut.lane].legs
  Place { before: legs[..cut.at], after: legs[cut.at..], loss_before: cut.loss_before }
}

type Doubts { evidence: read Evidence, found: read Explanations, unknown_of: Map<Int, Int> }

fn Doubts.new(evidence: Evidence, found: Explanations) -> Doubts {
  var unknown_of = Map<Int, Int>()
  for unknown, legs in found.unknowns {
    for leg in legs { unknown_of[leg] = unknown }
  }

  Doubts { evidence, found, unknown_of }
}

fn Doubts.unknown(self, leg: Int) -> Int {
  @unknown_of.get(leg) else panic("each leg is in an unknown")
}

fn Doubts.cuts_of(self, index: Int) -> List<Cut> {
  claim every cut in result { is_inside(cut, @evidence.lanes) }

  lane = @evidence.lanes[index]
  (from_start, from_end) = (@running_losses(lane.legs), @running_losses(lane.legs.reversed()))
  doubts = lane.legs.map(leg => @doubt_about(leg))
  units = F64(lane.entered())

  var cuts = List<Cut>()
  for at in 1..lane.legs.size {
    (before, rest) = (from_start[at - 1], from_end[lane.legs.size - at - 1])

    // If the rest may lose everything, the arrival hides what came before, so only that matters.
    after = if rest.high > 1.0 - negligible { before } else { rest }
    if min(before.high - before.low, after.high - after.low) < negligible { continue }

    share = doubts[..at].sum() / doubts.sum()
    worth = units * min(before.contrast(), after.contrast()) * share * (1.0 - share)
    cuts.push(Cut { lane: index, at, loss_before: before, worth })
  }

  cuts
}

// How well one counted unit tells the range's ends apart. Chance has the same spread everywhere on
// this scale, so that 0% against 2% counts for more than 40% against 42%.
fn Range.contrast(self) -> F64 { (@high.sqrt().asin() - @low.sqrt().asin()).powi(2) }

// How much of a leg's loss rate is undecided. One that shares an unknown may have none, or all.
fn Doubts.doubt_about(self, leg: Int) -> F64 {
  unknown = @unknown(leg)
  estimate = @found.extremes[unknown].estimate
  if @found.unknowns[unknown].size > 1 { estimate.high } else { estimate.high - estimate.low }
}

// The range of the loss on the first leg, on the first two, and so on, over the explanations that
// blame each of these legs least and most.
fn Doubts.running_losses(self, legs: [Int]) -> List<Range> {
  unknowns = Set.of(legs.map(leg => @unknown(leg))).keys()
  var visits = Map<Int, Int>()
  var lows = List.filled(2 * unknowns.size, 0.0), highs = List.filled(2 * unknowns.size, 0.0)
  var ranges = List<Range>()
  for leg in legs {
    // An unknown's loss may all be on any one of its legs, such as the most visited so far.
    unknown = @unknown(leg)
    others =
      @found.unknowns[unknown].filter(other => other != leg).map(other => visits.get(other) else 0)
    so_far = visits.get(leg) else 0
    visits.increment(leg)
    (raises_low, raises_high) =
      (others.all(count => count > so_far), others.all(count => count <= so_far))

    for i, blamed in unknowns {
      extremes = @found.extremes[blamed]
      for side, hazard in [extremes.least[unknown], extremes.most[unknown]] {
        if raises_low { lows[2 * i + side] += hazard }
        if raises_high { highs[2 * i + side] += hazard }
      }
    }

    ranges.push(Range {
      low: loss_rate(lows.min() else panic("there's a leg")),
      high: loss_rate(highs.max() else panic("there's a leg")),
    })
  }

  ranges
}
