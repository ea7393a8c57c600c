// A small carton that's found empty may have been lost whole, or emptied unit by unit. The exact
// misfit for that isn't convex, so the model stands in for it with rows that are, and that have the
// same slope at an earlier fit.
//
// Say that a lane's hazards are t for taking a unit and v for losing a carton, and that a carton
// has n units. They're all taken with a chance of c = (1 - e^-t)^n, whose hazard is h = -ln(1 - c).
// So the exact misfit of finding it empty is -ln(1 - e^-(v + h)).
//
// The row of cartons has s t in place of h, where s = h / t at the earlier fit. That gets the slope
// in v right. But h grows faster than s t does: its slope is n (e^h - 1) / (e^t - 1). To make up
// the difference, the row of units is given m more lost units. The slope of each one's misfit is
// -1 / (e^t - 1), so the two slopes in t are equal when
//
//     m = (e^h - 1) / (e^(v + h) - 1) * (n - s (e^t - 1) / (e^h - 1))
//
// The first factor equals c / (c + e^v - 1), which is the chance that the carton was emptied.
//
// A carton that survives adds s t to the row of cartons, so the row of units keeps s fewer for it,
// and its misfit is then exact.
import ./hazard { Hazards, loss_rate }

// `share` is s, and `more_units` is m.
pub data Emptying { share: F64 = 0.0, more_units: F64 = 0.0 }

pub fn Emptying.new(size: Int, near: Hazards) -> Emptying {
  // Here h is t, whatever the earlier fit was.
  if size == 1 { return Emptying { share: 1.0 } }

  // Past this, a rate would round to 1.
  taking = min(near.taking, 20.0)
  chance = loss_rate(taking).pow(F64(size))
  if chance < 1e-9 { return Emptying {} }

  emptying = -(1.0 - chance).ln()
  share = emptying / taking
  was_emptied = chance / (chance + near.vanishing.expm1())
  Emptying {
    share,
    more_units: was_emptied * (F64(size) - share * taking.expm1() / emptying.expm1()),
  }
}
