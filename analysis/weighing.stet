// Guesses which multiples of the limits to take out of a sum, so that what's left says the most
// about it. None of this needs a proof, since any multiples give a true answer.

import ../numbers/number { Number }
import ./limits { Limit }
import ./sum { Sum }
import ./table { Table }

pub data Weight { limit: Size, factor: Number }

// Returns, for each of the `near` limits by itself, a multiple that cancels one of the sum's terms.
pub fn cancellations(
  table: Table,
  limits: [Limit],
  near: [Size],
  sum: Sum,
  work: Int,
) -> List<List<Weight>> {
  var found = List<List<Weight>>(), left = work
  for limit in near {
    if left <= 0 { break }
    for term in limits[limit].sum.terms {
      own = sum.factor_of(term.node) else continue
      if table.rows[term.node].only_number() is not none { continue }
      found.push([Weight { limit, factor: own.mul(term.factor.inverse()) }])
      left -= 4 * (sum.cost() + limits[limit].sum.cost())
      break
    }
  }

  found
}
