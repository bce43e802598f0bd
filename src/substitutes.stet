// Estimates how many lost purchases went to a product's listed substitutes.
import ./demand { History }
import ./product { Product }
import ./traffic { Span, Traffic }

// Shoppers who miss `product` may take `substitute`. Both are positions in the store's products.
pub data Pair { product: Size, substitute: Size }

// One episode, and the purchases that it lost.
pub data Loss { product: Size, span: Span, purchases: Size }

// Purchases that shifted to a substitute.
pub data Gain { substitute: Size, purchases: Size }

// The purchases that were lost while `span` lasted, taking them to follow the traffic.
fn Loss.during(self, span: Span, traffic: Traffic) -> F64 {
  shared = @span.overlap(span) else return 0.0
  F64(@purchases) * F64(traffic.baskets_in(shared)) / F64(traffic.baskets_in(@span))
}

// Shelves that are empty at once share a substitute's rise, so that no purchase is counted twice.
fn Loss.part_of(self, all: [Loss], traffic: Traffic) -> F64 {
  if @purchases == 0 { return 0.0 }
  F64(@purchases) / all.sum(other => other.during(@span, traffic))
}

// What a substitute sold beyond its usual share during each of the `losses` that it may have
// covered. `own_gaps` are its own episodes, in which nothing is expected of it.
fn extra_purchases(
  substitute: Product,
  own_gaps: [Span],
  losses: [Loss],
  traffic: Traffic,
) -> List<Size> {
  var history = History(substitute, traffic)
  for gap in own_gaps { history.leave_out_silence(gap, traffic) }
  var undisturbed = copy history
  for loss in losses { undisturbed.leave_out(loss.span, traffic) }
  times = substitute.purchases.filter(time => traffic.hour_of(time) is not none).sorted()

  var extras = List<Size>()
  for loss in losses {
    // If some shelf was nearly always empty, a share that's too high is safer than none.
    var demand = undisturbed.demand_around(loss.span, traffic)
    if demand.is_thin() { demand = history.demand_around(loss.span, traffic) }

    var expected = demand.expected(loss.span, traffic)
    for gap in own_gaps {
      if gap.overlap(loss.span) is some(shared) { expected -= demand.expected(shared, traffic) }
    }

    excess = demand.excess(loss.span.range_in(times).size(), expected)
    extra = (excess * loss.part_of(losses, traffic)).round().to_int()
    extras.push(extra else panic("it's at most what was sold"))
  }

  extras
}

// Returns the gains for each loss, which may add up to more than was lost.
pub fn gains(
  products: [Product],
  pairs: [Pair],
  losses: [Loss],
  traffic: Traffic,
) -> List<List<Gain>> {
  var by_product = List.filled(products.size, List<Size>())
  for at, loss in losses { by_product[loss.product].push(at) }

  var gains = List.filled(losses.size, List<Gain>())
  for substitute, listings in pairs.group_by(pair => pair.substitute) {
    covered = listings.flat_map(pair => by_product[pair.product])
    if covered.is_empty() { continue }

    own_gaps = by_product[substitute].map(at => losses[at].span)
    extras = extra_purchases(products[substitute], own_gaps, covered.map(at => losses[at]), traffic)
    for i, purchases in extras {
      if purchases > 0 { gains[covered[i]].push(Gain { substitute, purchases }) }
    }
  }

  gains
}

// Scales gains down to the purchases that were lost. A substitute's rise beyond that has some other
// cause.
pub fn limited_to(lost: Size, gains: [Gain]) -> List<Gain> {
  claim result.sum(gain => gain.purchases) == min(lost, gains.sum(gain => gain.purchases))
  claim result.size == gains.size
  claim every at, gain in result {
    gain.substitute == gains[at].substitute and gain.purchases <= gains[at].purchases
  }

  total = gains.sum(gain => gain.purchases)
  if total <= lost { return copy gains }

  var limited = List<Gain>(), carry = 0
  for at, gain in gains {
    invariant 0 <= carry < total and limited.size == at
    invariant limited.sum(g => g.purchases) * total + carry
      == lost * gains[..at].sum(g => g.purchases)

    due = lost * gain.purchases + carry
    limited.push(Gain { ..gain, purchases: due / total })
    carry = due % total
  }

  limited
}
