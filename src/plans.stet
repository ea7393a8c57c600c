// The route that was booked for a shipment.

// The ids of its legs, in order. A position in it is a *place*.
pub type Plan = List<Int> where is_plan(it), "must have 1 to 50 legs, and none twice in a row"

pub fn is_plan(legs: [Int]) -> Bool {
  1 <= legs.size <= 50 and every i in 1..legs.size { legs[i - 1] != legs[i] }
}
