// Estimates how many lost purchases went to a product's listed substitutes.
import ./demand { Demand }
import ./history { Background, History }
import ./period { Period, covers }
import ./product { Product }
import ./traffic { Span, Traffic }
import ./wall_time { Time }

// Shoppers who miss `product` may take `substitute`. Both are positions in the store's products.
pub data Pair { product: Size, substitute: Size }

// One episode, and the purchases that it lost. `delistings` are its product's.
pub data Loss { product: Size, span: Span, purchases: Size, delistings: List<Period> = [] }

// Purchases that shifted to a substitute.
pub data Gain { substitute: Size, purchases: Size }

fn Loss.is_listed_at(self, time: Time) -> Bool {
  claim result == not covers(@delistings, time)

  not @delistings.any(delisting => delisting.has(time))
}

// How many of these purchases were made while it was being lost. They have to be in order.
fn Loss.count_in(self, times: [Time]) -> Size {
  proved require times.is_sorted()
  claim result == times.count(time => @span.has(time) and not covers(@delistings, time))

  during = @span.range_in(times)
  times[during.first..during.end].count(time => @is_listed_at(time))
}

fn Loss.listed_baskets(self, span: Span, traffic: Traffic) -> Int {
  traffic.baskets_in(span) - @delistings.sum(delisting => traffic.baskets_in_both(span, delisting))
}

// The purchases that were lost in the `measured` baskets of `span`, taking them to follow the
// store's traffic.
fn Loss.during(self, span: Span, measured: Traffic, traffic: Traffic) -> F64 {
  shared = @span.overlap(span) else return 0.0
  F64(@purchases) * F64(@listed_baskets(shared, measured)) / F64(@listed_baskets(@span, traffic))
}

// Shelves that are empty at once share a substitute's rise.
fn Loss.part_of(self, all: [Loss], measured: Traffic, traffic: Traffic) -> F64 {
  own = @during(@span, measured, traffic)
  if own == 0.0 { return 0.0 }
  own / all.sum(other => other.during(@span, measured, traffic))
}

// How many of these purchases were made during at least one of the losses.
pub spec fn made_during(losses: [Loss], times: [Time]) -> Int {
  times.count(time => losses.any(loss => loss.span.has(time)))
}

// Gives each loss up to its estimate of the purchases that were made during it, and no purchase to
// two of them. The loss that ends first chooses first, which leaves the most for the others.
fn share_out(times: [Time], losses: [Loss], estimates: [Size]) -> List<Size> {
  require estimates.size == losses.size
  proved require times.is_sorted()
  claim result.size == losses.size
  claim every at, given in result {
    given <= estimates[at] and given <= losses[at].count_in(times)
  }

  claim result.sum() <= made_during(losses, times)

  var given = List.filled(losses.size, Size(0)), is_taken = List.filled(times.size, false)
  turns =
    List.filled_by(losses.size, at => at).sorted_by(at => losses[at].span.to else wall_time.latest)
  for at in turns {
    invariant given.sum() == is_taken.count(taken => taken)

    invariant every i, taken in is_taken {
      if taken { losses.any(loss => loss.span.has(times[i])) }
    }

    during = losses[at].span.range_in(times)
    most = min(estimates[at], losses[at].count_in(times))
    for purchase in during.first..during.end {
      if given[at] >= most { break }
      if is_taken[purchase] or not losses[at].is_listed_at(times[purchase]) { continue }
      is_taken[purchase] = true
      given[at] += 1
    }
  }

  given
}

// A substitute's purchases during a loss, while both products were listed and it wasn't promoted.
pub spec fn measured_purchases(substitute: Product, span: Span, delistings: [Period]) -> Int {
  substitute.purchases.count(
    time => span.has(time)
      and not covers(delistings, time)
      and not covers(substitute.delistings, time)
      and not covers(substitute.promoted_periods(), time)
  )
}

// What a substitute sold beyond its usual share during each of the `losses` that it may have
// covered. `own_gaps` are its own episodes, in which nothing is expected of it.
fn extra_purchases(
  substitute: Product,
  own_gaps: [Span],
  losses: [Loss],
  traffic: Traffic,
) -> List<Size> {
  claim result.size == losses.size
  claim every at, extra in result {
    extra <= measured_purchases(substitute, losses[at].span, losses[at].delistings)
  }

  claim result.sum() <= made_during(losses, substitute.purchases)

  listed = substitute.listed_traffic(traffic)
  usual = listed.without(substitute.promoted_periods())
  var history = History(Background(substitute, listed), usual)
  history.leave_out_silences(own_gaps, usual)

  // What it gains once a product is delisted becomes part of its usual share.
  var undisturbed = copy history
  for loss in losses {
    undisturbed.leave_out_hours(loss.span, usual, except: loss.delistings)
  }

  times = substitute.purchases.filter(time => usual.has(time)).sorted()

  prove every time: Time {
    if usual.has(time) {
      not covers(substitute.delistings, time) and not covers(substitute.promoted_periods(), time)
    }
  }

  prove every loss in losses {
    loss.count_in(times) <= measured_purchases(substitute, loss.span, loss.delistings)
  }

  var extras = List<Size>()
  for loss in losses {
    // If some shelf was nearly always empty, a share that's too high is safer than none.
    var demand = Demand.around(undisturbed, loss.span, usual)
    if demand.is_thin() { demand = Demand.around(history, loss.span, usual) }

    measured = usual.without(loss.delistings)
    var expected = demand.expected(loss.span, measured)
    for gap in own_gaps {
      if gap.overlap(loss.span) is some(shared) { expected -= demand.expected(shared, measured) }
    }

    excess = demand.excess(loss.count_in(times), expected)
    extra = (excess * loss.part_of(losses, measured, traffic)).round().to_int()
    extras.push(extra else panic("it's about what was sold, at most"))
  }

  share_out(times, losses, extras)
}

// Whether a gain went to a listed substitute, which sold at least that much during the loss.
pub spec fn Gain.is_possible(self, loss: Loss, products: [Product], pairs: [Pair]) -> Bool {
  substitute = products.get(@substitute) else return false
  pairs.has(Pair { product: loss.product, substitute: @substitute })
    and @purchases <= measured_purchases(substitute, loss.span, loss.delistings)
}

pub spec fn total_to(substitute: Int, gains: [Gain]) -> Int {
  gains.sum(gain => if gain.substitute == substitute { gain.purchases } else { 0 })
}

// Returns the gains for each loss, which may add up to more than was lost.
pub fn gains(
  products: [Product],
  pairs: [Pair],
  losses: [Loss],
  traffic: Traffic,
) -> List<List<Gain>> {
  claim result.size == losses.size
  claim every at, found in result {
    every gain in found { gain.is_possible(losses[at], products, pairs) }
  }

  claim every position, product in products {
    result.sum(found => total_to(position, found)) <= made_during(losses, product.purchases)
  }

  var by_product = List.filled(products.size, List<Size>())
  for at, loss in losses {
    invariant by_product.size == products.size
    invariant every product, own in by_product {
      every other in own { other < losses.size and losses[other].product == product }
    }

    by_product[loss.product].push(at)
  }

  var gains = List.filled(losses.size, List<Gain>())
  by_substitute = pairs.group_by(pair => pair.substitute)
  for substitute, listings in by_substitute {
    invariant gains.size == losses.size
    invariant every at, found in gains {
      every gain in found { gain.is_possible(losses[at], products, pairs) }
    }

    invariant every position, product in products {
      gains.sum(found => total_to(position, found))
        <= if _rest.has(position) { 0 } else { made_during(losses, product.purchases) }
    }

    covered = listings.flat_map(pair => by_product[pair.product])
    if covered.is_empty() { continue }

    own_gaps = by_product[substitute].map(at => losses[at].span)
    extras = extra_purchases(products[substitute], own_gaps, covered.map(at => losses[at]), traffic)
    prove every at in covered {
      at < losses.size and pairs.has(Pair { product: losses[at].product, substitute })
    }

    prove extras.sum() <= made_during(losses, products[substitute].purchases)
    spec before = gains
    for i, purchases in extras {
      invariant gains.size == losses.size
      invariant every at, found in gains {
        every gain in found { gain.is_possible(losses[at], products, pairs) }
      }

      invariant every position in 0..products.size {
        gains.sum(found => total_to(position, found))
          == before.sum(found => total_to(position, found))
            + if position == substitute { extras[..i].sum() } else { 0 }
      }

      if purchases > 0 { gains[covered[i]].push(Gain { substitute, purchases }) }
    }
  }

  gains
}

// Scales gains down to the purchases that were lost. A substitute's rise beyond that has some other
// cause.
pub fn limited_to(lost: Size, gains: [Gain]) -> List<Gain> {
  claim result.sum(gain => gain.purchases) == min(lost, gains.sum(gain => gain.purchases))
  claim result.size == gains.size
  claim every at, gain in result {
    gain.substitute == gains[at].substitute and gain.purchases <= gains[at].purchases
  }

  claim every substitute: Size { total_to(substitute, result) <= total_to(substitute, gains) }

  total = gains.sum(gain => gain.purchases)
  if total <= lost { return copy gains }

  var limited = List<Gain>(), carry = 0
  for at, gain in gains {
    invariant 0 <= carry < total and limited.size == at
    invariant limited.sum(g => g.purchases) * total + carry
      == lost * gains[..at].sum(g => g.purchases)

    due = lost * gain.purchases + carry
    limited.push(Gain { ..gain, purchases: due / total })
    carry = due % total
  }

  limited
}
