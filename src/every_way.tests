// A slow and obvious way to follow a plan, in the words of README.md.

// Each way to give these scans their places.
fn ways(scans: [Int], plan: [Int]) -> List<List<Int>> {
  leg = scans.last() else return [[]]
  earlier = scans[..scans.size - 1]
  var found = List<List<Int>>()
  for way in ways(earlier, plan) {
    for place, planned in plan {
      is_later = place > (way.last() else -1)
      is_shared = earlier.last() == leg and way.last() == place
      if planned == leg and (is_later or is_shared) { found.push(way + [place]) }
    }
  }

  found
}

// The way that fills the most places, and then puts each scan in turn earliest.
pub fn best_way(scans: [Int], plan: [Int]) -> List<Int>? {
  ways(scans, plan).sorted().sorted_by(way => -Set.of(way).size).first()
}
