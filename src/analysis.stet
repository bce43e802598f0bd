// Finds every product's episodes, and what they cost.
import ./book { Book }
import ./book_facts { was_counted_low, was_counted_missing }
import ./calendar { Calendar }
import ./causes { Cause, Diagnosis }
import ./episodes { Episode, Odds }
import ./floats { rounding_keeps_order, rounding_stays_within, scaling_keeps_order }
import ./period { covers }
import ./product { Product, are_by_name, largest_remnant }
import ./silences { Silence, Yardstick, ends_at_next_sale }
import ./substitutes { Gain, Loss, Pair, measured_purchases, total_to }
import ./traffic { Traffic }
import ./wall_time { Time }

// All that was read from a store's folder. `baskets` has the time of each, trading or not.
pub data Store {
  products: List<Product>,
  baskets: List<Time>,
  calendar: Calendar,
  substitutes: List<Pair>,
}

// An episode as a planner sees it. `product` is a position in the store's products.
// `unshelved_units` is the part of `lost_units` that came in the diagnosis's `unshelved` wait, and
// `promoted_units` is the part that came in promotions.
pub data Finding {
  product: Size,
  silence: Silence,
  diagnosis: Diagnosis,
  lost_purchases: Size,
  lost_units: Size,
  unshelved_units: Size,
  promoted_units: Size,
  shifted: List<Gain> = [],
}

// The lost units that were due to a cause. Those that followed an unshelved delivery are the back
// room's.
pub fn Finding.lost_to(self, cause: Cause) -> Int {
  at_first = if cause == @diagnosis.cause { @lost_units - @unshelved_units } else { 0 }
  at_first + if cause == :back_room { @unshelved_units } else { 0 }
}

// The episodes that began with a cause, and the units that were lost to it.
pub data Total { cause: Cause, episodes: Int, lost_units: Int }

spec fn episodes_of(cause: Cause, findings: [Finding]) -> Int {
  findings.count(finding => finding.diagnosis.cause == cause)
}

// A loss goes to its episode's cause, apart from the units that followed an unshelved delivery.
spec fn units_of(cause: Cause, findings: [Finding]) -> Int {
  own = findings.filter(finding => finding.diagnosis.cause == cause)
  unshelved = if cause == :back_room { findings.sum(finding => finding.unshelved_units) } else { 0 }
  own.sum(finding => finding.lost_units - finding.unshelved_units) + unshelved
}

proof fn causes_cover(findings: [Finding]) {
  claim Cause.all.sum(cause => episodes_of(cause, findings)) == findings.size
  claim Cause.all.sum(cause => units_of(cause, findings))
    == findings.sum(finding => finding.lost_units)

  if findings.size > 0 { causes_cover(findings[..findings.size - 1]) }
}

fn total_for(cause: Cause, findings: [Finding]) -> Total {
  claim result.cause == cause and result.episodes == episodes_of(cause, findings)
  claim result.lost_units == units_of(cause, findings)

  Total {
    cause,
    episodes: findings.count(finding => finding.diagnosis.cause == cause),
    lost_units: findings.sum(finding => finding.lost_to(cause)),
  }
}

// Returns a total for each cause that has any episodes or lost units.
pub fn totals_by_cause(findings: [Finding]) -> List<Total> {
  // No episode or lost unit is left out, or counted twice.
  claim result.sum(total => total.episodes) == findings.size
  claim result.sum(total => total.lost_units) == findings.sum(finding => finding.lost_units)

  // Each is under its own cause, which has one row.
  claim every total in result {
    total.episodes == episodes_of(total.cause, findings)
      and total.lost_units == units_of(total.cause, findings)
  }

  claim every cause: Cause { result.count(total => total.cause == cause) <= 1 }

  totals = Cause.all.map(cause => total_for(cause, findings))
  proof causes_cover(findings)
  prove totals.sum(total => total.episodes) == findings.size
  totals.filter(total => total.episodes != 0 or total.lost_units != 0)
}

// `unjudged` has the positions of the products that sold too seldom to have an episode.
pub data Analysis { findings: List<Finding>, trading_baskets: Size, unjudged: List<Size> }

fn rounded(estimate: F64) -> Int {
  claim estimate.round().to_int() == result

  estimate.round().to_int() else panic("an estimate is near what was really sold")
}

spec fn Finding.blames_only_missing_goods(self) -> Bool {
  @diagnosis.cause is :out_of_stock | :phantom_stock
    and @diagnosis.unshelved is none
    and @unshelved_units == 0
}

spec fn Finding.spares_back_room(self) -> Bool {
  not @diagnosis.starts_a_search() and @unshelved_units == 0
}

// The prover can't follow the rounding of much larger numbers.
spec fn Finding.is_within_baskets(self) -> Bool {
  @lost_purchases <= @silence.baskets or @silence.baskets > 1_000_000_000_000
}

fn describe(
  position: Size,
  product: Product,
  units_per_purchase: F64,
  left_range_at: Time?,
  episode: Episode,
  traffic: Traffic,
) -> Finding {
  require units_per_purchase >= 0.0
  claim result.product == position and result.silence == episode.silence
  claim result.unshelved_units <= result.lost_units and result.promoted_units <= result.lost_units
  claim result.is_within_baskets()
  claim if was_counted_missing(episode.silence.span, product.book) {
    result.blames_only_missing_goods()
  }

  claim if was_counted_low(
    episode.silence.span,
    product.book,
    largest_remnant(units_per_purchase),
  ) {
    result.spares_back_room()
  }

  span = episode.silence.span
  diagnosis = causes.diagnose(
    span,
    product.book,
    largest_remnant(units_per_purchase),
    traffic.halfway_through(span),
    wait => episode.is_stalled(wait, traffic),
  )
  lost = episode.lost_purchases(traffic)
  proof if episode.silence.baskets <= 1_000_000_000_000 {
    rounding_stays_within(lost, episode.silence.baskets)
  }

  unshelved_units = if diagnosis.unshelved is some(wait) {
    rest = episode.lost_purchases_in(wait, traffic)
    proof scaling_keeps_order(rest, lost, units_per_purchase)
    proof rounding_keeps_order(rest * units_per_purchase, lost * units_per_purchase)
    rounded(rest * units_per_purchase)
  } else {
    0
  }

  lost_units = rounded(lost * units_per_purchase)
  promoted = F64(lost_units) * episode.forecast.as_planned().promoted_fraction(span, traffic)
  Finding {
    product: position,
    silence: episode.silence,
    diagnosis: diagnosis.ended_by_leaving(left_range_at),
    lost_purchases: rounded(lost),
    lost_units,
    unshelved_units,
    promoted_units: promoted.round().to_int(0, lost_units) else panic("a fraction is at most 1"),
  }
}

// Whether only the cause and its evidence differ, and those only if the goods seemed to be in the
// store.
spec fn Finding.is_same_loss_as(self, before: Finding) -> Bool {
  Diagnosis { cause, reason, reason_book, .. } = @diagnosis
  self == Finding {
    ..before,
    diagnosis: Diagnosis { ..before.diagnosis, cause, reason, reason_book },
  } and (self == before or before.diagnosis.cause is :back_room | :unrecorded_stock)
}

// A stray sale isn't a restocked shelf, so an episode that one ended takes the next one's cause.
// `findings` are one product's, in order of time, and a cause passes back through a run of them.
fn look_past_strays(edit findings: List<Finding>, book: Book, remnant: Size) {
  claim findings.size == (old findings).size
  claim every at, finding in findings { finding.is_same_loss_as((old findings)[at]) }

  for at in reverse 1..findings.size {
    (first, second) = (findings[at - 1], findings[at])
    if first.diagnosis.rests_on_resumed_sales()
        and causes.are_split_by_strays(first.silence.span, second.silence.span, book, remnant) {
      Diagnosis { cause, reason, reason_book, .. } = second.diagnosis
      findings[at - 1].diagnosis = Diagnosis { ..first.diagnosis, cause, reason, reason_book }
    }
  }
}

// All of the rules about one finding, which `analyze` claims one by one. `listed` is the traffic in
// which its product was listed.
spec fn Finding.keeps_rules(self, product: Product, listed: Traffic) -> Bool {
  (span, remnant) = (@silence.span, largest_remnant(product.units_per_purchase(listed)))
  @silence.baskets == listed.times.list().count(time => span.has(time))
    and ends_at_next_sale(span, product.book)
    and Yardstick(product, listed).is_long(@silence, listed)
    and (not was_counted_missing(span, product.book) or @blames_only_missing_goods())
    and (not was_counted_low(span, product.book, remnant) or @spares_back_room())
    and @is_within_baskets()
    and @unshelved_units <= @lost_units
    and @promoted_units <= @lost_units
}

// One product's findings, in the order that they have, without what shifted.
spec fn unshifted_of(product: Int, findings: [Finding]) -> [Finding] {
  findings
    .filter(finding => finding.product == product)
    .map(finding => Finding { ..finding, shifted: [] })
}

// One product's findings, in order of time. `traffic` is the store's.
fn findings_of(position: Size, product: Product, traffic: Traffic, odds: Odds) -> List<Finding> {
  claim result.map(finding => finding.silence)
    == episodes.find(product, product.listed_traffic(traffic), odds).map(episode => episode.silence)
  claim every finding in result {
    finding.product == position
      and finding.shifted.is_empty()
      and finding.keeps_rules(product, product.listed_traffic(traffic))
  }

  listed = product.listed_traffic(traffic)
  found = episodes.find(product, listed, odds)
  if found.is_empty() { return [] }

  units_per_purchase = product.units_per_purchase(listed)
  left_at = product.left_range_at(traffic)
  var described =
    found.map(episode => describe(position, product, units_per_purchase, left_at, episode, listed))
  look_past_strays(edit described, product.book, largest_remnant(units_per_purchase))
  described
}

// Whether a product's part of `all` is its own findings, one for each of its episodes.
spec fn has_findings_of(
  all: [Finding],
  position: Size,
  product: Product,
  traffic: Traffic,
  odds: Odds,
) -> Bool {
  own = unshifted_of(position, all)
  found = episodes.find(product, product.listed_traffic(traffic), odds)
  own == findings_of(position, product, traffic, odds)
    and own.map(finding => finding.silence) == found.map(episode => episode.silence)
}

fn find_all(products: [Product], traffic: Traffic, odds: Odds) -> List<Finding> {
  claim every position, product in products {
    has_findings_of(result, position, product, traffic, odds)
  }

  claim every finding in result {
    products.get(finding.product) is some(product)
      and finding.keeps_rules(product, product.listed_traffic(traffic))
  }

  var findings = List<Finding>()
  for position, product in products {
    invariant every finding in findings { finding.product < position }
    invariant every earlier in 0..position {
      has_findings_of(findings, earlier, products[earlier], traffic, odds)
    }

    own = findings_of(position, product, traffic, odds)
    prove unshifted_of(position, own) == own and unshifted_of(position, findings) == []
    prove every earlier in 0..position { unshifted_of(earlier, own) == [] }
    findings.append(own)
  }

  findings
}

fn Finding.loss(self, products: [Product]) -> Loss {
  Loss {
    product: @product,
    span: @silence.span,
    purchases: @lost_purchases,
    delistings: products[@product].delistings,
  }
}

// Whether no more purchases shifted to a product than it had during the findings.
spec fn is_within_sales(findings: [Finding], position: Int, product: Product) -> Bool {
  findings.sum(finding => total_to(position, finding.shifted))
    <= product.purchases.count(time => findings.any(finding => finding.silence.span.has(time)))
}

fn with_shifted(findings: [Finding], store: Store, traffic: Traffic) -> List<Finding> {
  claim result.size == findings.size
  claim every at, finding in result {
    finding == Finding { ..findings[at], shifted: finding.shifted }
      and finding.shifted.sum(gain => gain.purchases) <= finding.lost_purchases
  }

  claim every finding in result {
    every gain in finding.shifted {
      gain.is_possible(finding.loss(store.products), store.products, store.substitutes)
    }
  }

  claim every position, product in store.products { is_within_sales(result, position, product) }
  claim every position in 0..store.products.size {
    unshifted_of(position, result) == unshifted_of(position, findings)
  }

  losses = findings.map(finding => finding.loss(store.products))
  gains = substitutes.gains(store.products, store.substitutes, losses, traffic)
  shifted = List.filled_by(findings.size, at => Finding {
    ..findings[at],
    shifted: substitutes.limited_to(findings[at].lost_purchases, gains[at]),
  })

  prove every position, product in store.products {
    is_within_sales(shifted, position, product)
  } by {
    prove shifted.sum(finding => total_to(position, finding.shifted))
      <= gains.sum(found => total_to(position, found))
    prove every time: Time {
      losses.any(loss => loss.span.has(time))
        == shifted.any(finding => finding.silence.span.has(time))
    }
  }

  prove every position in 0..store.products.size {
    unshifted_of(position, shifted) == unshifted_of(position, findings)
  } by {
    prove every n in 0..=findings.size {
      unshifted_of(position, shifted[..n]) == unshifted_of(position, findings[..n])
    }
  }

  shifted
}

fn unjudged_among(products: [Product], traffic: Traffic) -> List<Size> {
  claim every position, product in products {
    result.has(position) != silences.can_be_judged(product, product.listed_traffic(traffic))
  }

  var unjudged = List<Size>()
  for position, product in products {
    if not silences.can_be_judged(product, product.listed_traffic(traffic)) {
      unjudged.push(position)
    }
  }

  unjudged
}

// Returns the findings in order of product, and then of time.
pub fn analyze(store: Store, odds: Odds) -> Analysis {
  spec all_traffic = Traffic(store.baskets, store.calendar)
  claim every finding in result.findings { finding.product < store.products.size }

  // Each product's findings are just its episodes, so all that `episodes.find` claims is true of
  // them.
  claim every position, product in store.products {
    found = episodes.find(product, product.listed_traffic(all_traffic), odds)
    unshifted_of(position, result.findings).map(finding => finding.silence)
      == found.map(episode => episode.silence)
  }

  // Apart from what shifted, they come from the store's traffic and that product alone. So no other
  // product's promotions or delistings can change them.
  claim every position, product in store.products {
    unshifted_of(position, result.findings) == findings_of(position, product, all_traffic, odds)
  }

  // Closed hours, outages and delisted time are no evidence.
  claim every finding in result.findings {
    finding.silence.baskets == store.baskets.count(
      time => finding.silence.span.has(time)
        and store.calendar.is_trading(time)
        and not covers(store.products[finding.product].delistings, time)
    )
  }

  // A sale always ends an episode.
  claim every finding in result.findings {
    ends_at_next_sale(finding.silence.span, store.products[finding.product].book)
  }

  // It's long beside a promotion's silences, or beside the usual ones as a whole, of which a busy
  // season may supply most.
  claim every finding in result.findings {
    product = store.products[finding.product]
    listed = product.listed_traffic(all_traffic)
    Yardstick(product, listed).is_long(finding.silence, listed)
  }

  // Nobody is sent to the back room for goods that a count found missing.
  claim every finding in result.findings {
    if was_counted_missing(finding.silence.span, store.products[finding.product].book) {
      finding.blames_only_missing_goods()
    }
  }

  // Nor for a remnant that a count found.
  claim every finding in result.findings {
    product = store.products[finding.product]
    remnant = largest_remnant(product.units_per_purchase(product.listed_traffic(all_traffic)))
    if was_counted_low(finding.silence.span, product.book, remnant) { finding.spares_back_room() }
  }

  // No episode loses more purchases than it has baskets.
  claim every finding in result.findings { finding.is_within_baskets() }

  // The back room's part of a loss is within it.
  claim every finding in result.findings { 0 <= finding.lost_to(:back_room) <= finding.lost_units }

  // So is the part that was promoted.
  claim every finding in result.findings { finding.promoted_units <= finding.lost_units }

  // No more purchases shift than were lost.
  claim every finding in result.findings {
    finding.shifted.sum(gain => gain.purchases) <= finding.lost_purchases
  }

  // They shift only to a listed substitute, and no more than it sold during the episode, while
  // neither product was delisted and it wasn't promoted.
  claim every finding in result.findings {
    every gain in finding.shifted {
      store.substitutes.has(Pair { product: finding.product, substitute: gain.substitute })
        and gain.substitute < store.products.size
        and gain.purchases <= measured_purchases(
          store.products[gain.substitute],
          finding.silence.span,
          store.products[finding.product].delistings,
        )
    }
  }

  // Over all of the episodes together, no more shift to a product than it sold during them.
  claim every position, product in store.products {
    is_within_sales(result.findings, position, product)
  }

  // The report names each product that has too few silences to be judged. `can_be_judged` claims
  // how many that takes.
  claim every position, product in store.products {
    listed = product.listed_traffic(all_traffic)
    result.unjudged.has(position) != silences.can_be_judged(product, listed)
  }

  traffic = Traffic(store.baskets, store.calendar)
  findings = with_shifted(find_all(store.products, traffic, odds), store, traffic)
  prove every finding in findings {
    store.products.get(finding.product) is some(product)
      and finding.keeps_rules(product, product.listed_traffic(traffic))
  }

  prove every finding in findings {
    finding.silence.baskets == store.baskets.count(
      time => finding.silence.span.has(time)
        and store.calendar.is_trading(time)
        and not covers(store.products[finding.product].delistings, time)
    )
  } by {
    (span, delistings) = (finding.silence.span, store.products[finding.product].delistings)
    prove traffic.times.list()
        .filter(time => not covers(delistings, time))
        .count(time => span.has(time))
      == traffic.times.list().count(time => span.has(time) and not covers(delistings, time))
  }

  Analysis {
    findings,
    trading_baskets: traffic.times.size(),
    unjudged: unjudged_among(store.products, traffic),
  }
}

pub spec fn is_named(position: Int, products: [Product], name: Str) -> Bool {
  products.get(position) is some(product) and product.name == name
}

// The part of an analysis that's about one product, or none if the store has no such product.
pub fn Analysis.only(self, name: Str, products: [Product]) -> Analysis? {
  proved require are_by_name(products)
  claim (result is not none) == products.any(product => product.name == name)
  claim if result is some(part) {
    part.findings == @findings.filter(finding => is_named(finding.product, products, name))
      and part.unjudged == @unjudged.filter(position => is_named(position, products, name))
      and part.trading_baskets == @trading_baskets
  }

  wanted = try product.find(products, name)
  Analysis {
    findings: @findings.filter(finding => finding.product == wanted),
    trading_baskets: @trading_baskets,
    unjudged: @unjudged.filter(other => other == wanted),
  }
}
