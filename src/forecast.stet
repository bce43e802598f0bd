// Says what a product would have sold, from its usual share and its promotions.
import ./demand { Demand }
import ./floats { is_not_negative, is_part_of, parts_add_up, parts_divide }
import ./history { Background, History }
import ./product { Product }
import ./promotion { Lift, Promotion }
import ./seasons { Pace }
import ./traffic { Range, Span, Traffic }
import ./wall_time { Time }

// A promotion with fewer purchases than this has no pace of its own.
const min_purchases = 10

// How a promotion went. `baskets` has the positions of its `traffic` in the product's listed
// traffic.
data Campaign { baskets: Range, traffic: Traffic, history: History, lift: Lift? }

fn Campaign.hardly_sold(self) -> Bool { @history.purchases.size < min_purchases }

// What's known of a product's demand. `listed` is the traffic in which it could be bought, and
// `usual` is the part of that outside its promotions, which is all that `history` has.
// `unsold_hours` are that history's, if there are promotions to need them.
pub type Outlook {
  pub readonly listed: Traffic,
  pub readonly usual: Traffic,
  pub readonly history: History,
  promotions: List<Campaign>,
  unsold_hours: List<Int>,
}

pub fn Outlook.new(product: Product, listed: Traffic) -> Outlook {
  background = Background(product, listed)
  promotions = product.promotions.map(promotion => {
    Promotion { period, lift } = promotion
    traffic = listed.during(period)
    history = History(background, traffic)
    Campaign { baskets: listed.range_during(period), traffic, history, lift }
  })

  usual = listed.without(product.promoted_periods())
  history = History(background, usual)
  unsold_hours: List<Int> = if promotions.is_empty() { [] } else { demand.unsold_hours(history) }
  Outlook { listed, usual, history, promotions, unsold_hours }
}

// The same, with a usual share that's learned only from these spells.
pub fn Outlook.only(self, spells: [Span]) -> Outlook {
  Outlook { ..self, history: @history.only(spells, @usual) }
}

// Stops learning from episodes.
pub fn Outlook.leave_out_silences(edit self, spans: [Span]) {
  @history.leave_out_silences(spans, @usual)
  for edit promotion in @promotions {
    promotion.history.leave_out_silences(spans, promotion.traffic)
  }
}

pub fn Outlook.purchases(self) -> Size {
  @history.purchases.size + @promotions.sum(promotion => promotion.history.purchases.size)
}

// The purchases outside promotions, as they compare with `demand`.
pub fn Outlook.pace(self, demand: Demand) -> Pace {
  Pace { history: @history, demand, traffic: @usual }
}

// A promotion's pace around a silence, or none if the usual share stands in. It may be too short to
// show the hours in which the product is never sold, so those come from outside it.
fn Outlook.own_pace(self, promotion: Campaign, silence: Span, usual: Demand) -> Demand? {
  Campaign { baskets, traffic, history, .. } = promotion
  if promotion.hardly_sold() { return none }
  idle = demand.still_idle(history, slot => usual.is_idle(slot) or @unsold_hours.has(slot % 24))
  own = Demand.around(history, silence, traffic, idle)
  if own.expected_of(baskets, @listed) < usual.expected_of(baskets, @listed) { none } else { own }
}

// Some of a silence's baskets. Without a pace of their `own`, they have the usual share. They have
// a `lift` only in a promotion that hardly sold.
data Part { baskets: Range, is_promoted: Bool = false, own: Demand? = none, lift: Lift? = none }

// What a stocked shelf would have sold during a silence, part by part.
pub type Forecast { pub readonly usual: Demand, parts: List<Part> }

// Learns each pace from the time around a silence, and not from the silence itself.
pub fn Outlook.forecast(self, silence: Span) -> Forecast {
  usual = Demand.around(@history, silence, @usual)
  var parts = List<Part>(), rest = @listed.range_of(silence)
  for promotion in @promotions {
    baskets = rest.overlap(promotion.baskets)
    if baskets.size() == 0 { continue }
    parts.push(Part { baskets: Range { ..rest, end: baskets.first } })
    parts.push(Part {
      baskets,
      is_promoted: true,
      own: @own_pace(promotion, silence, usual),
      lift: if promotion.hardly_sold() { promotion.lift } else { none },
    })

    rest = Range { ..rest, first: baskets.end }
  }

  parts.push(Part { baskets: rest })
  Forecast { usual, parts }
}

pub spec fn Forecast.has_plan(self) -> Bool { @parts.any(part => part.lift is not none) }

// The same, with the planned pace in each part that has a lift. This is for estimating a loss, and
// not for judging a silence: a plan that's too high would make an ordinary one look improbable.
pub fn Forecast.as_planned(self) -> Forecast {
  claim if not @has_plan() { identical(result, self) }

  parts = @parts.map(part => if part.lift is some(lift) {
    Part { ..part, own: @usual.lifted(lift) }
  } else {
    part
  })

  Forecast { usual: @usual, parts }
}

// The purchases that are expected of those of the baskets that are in a part.
fn Forecast.expected_in(self, part: Part, baskets: Range, listed: Traffic) -> F64 {
  (part.own else @usual).expected_of(part.baskets.overlap(baskets), listed)
}

// The same, added up over the first `count` parts.
spec fn Forecast.total_of(self, count: Int, baskets: Range, listed: Traffic) -> F64 {
  if not (0 < count <= @parts.size) { return 0.0 }
  @total_of(count - 1, baskets, listed) + @expected_in(@parts[count - 1], baskets, listed)
}

// The purchases that are expected of a span within the silence.
pub fn Forecast.expected(self, span: Span, listed: Traffic) -> F64 {
  claim identical(result, @total_of(@parts.size, listed.range_of(span), listed))

  baskets = listed.range_of(span)
  var total = 0.0
  for part in @parts { total += @expected_in(part, baskets, listed) }
  total
}

// The fraction of those purchases that fall in promotions.
pub fn Forecast.promoted_fraction(self, span: Span, listed: Traffic) -> F64 {
  claim not (result > 1.0)

  baskets = listed.range_of(span)
  var promoted = 0.0, total = 0.0
  for part in @parts {
    expected = @expected_in(part, baskets, listed)
    proof demand.fewer_bring_less(
      part.own else @usual,
      part.baskets.overlap(baskets),
      part.baskets.overlap(baskets),
      listed,
    )
    proof parts_add_up(promoted, total, expected, expected)
    prove is_part_of(promoted, total + expected)
    total += expected
    if part.is_promoted { promoted += expected }
  }

  proof parts_divide(promoted, total)
  promoted / total
}

// The chance that a stocked shelf sells nothing in such a span, apart from the `gaps` in it. Each
// pace was learned from other purchases, so their errors are independent.
pub fn Forecast.chance_of_silence(self, span: Span, gaps: [Span], listed: Traffic) -> F64 {
  var chance = 1.0, at_usual_share = 0.0
  for part in @parts {
    var expected = @expected_in(part, listed.range_of(span), listed)
    for gap in gaps { expected -= @expected_in(part, listed.range_of(gap), listed) }
    if part.own is some(own) {
      chance *= own.chance_of_silence(expected)
    } else {
      at_usual_share += expected
    }
  }

  chance * @usual.chance_of_silence(at_usual_share)
}

proof fn fewer_total_less(
  forecast: Forecast,
  count: Int,
  few: Range,
  many: Range,
  listed: Traffic,
) {
  require few.size() == 0 or (many.first <= few.first and few.end <= many.end)
  claim is_part_of(forecast.total_of(count, few, listed), forecast.total_of(count, many, listed))

  if 0 < count <= forecast.parts.size {
    fewer_total_less(forecast, count - 1, few, many, listed)
    part = forecast.parts[count - 1]
    demand.fewer_bring_less(
      part.own else forecast.usual,
      part.baskets.overlap(few),
      part.baskets.overlap(many),
      listed,
    )
    parts_add_up(
      forecast.total_of(count - 1, few, listed),
      forecast.total_of(count - 1, many, listed),
      forecast.expected_in(part, few, listed),
      forecast.expected_in(part, many, listed),
    )
  }
}

// No more is expected of the rest of a span than of all of it.
pub proof fn less_is_left(forecast: Forecast, span: Span, time: Time, listed: Traffic) {
  require span.reaches(time)
  claim is_part_of(
    forecast.expected(Span { ..span, from: time }, listed),
    forecast.expected(span, listed),
  )

  rest = listed.range_of(Span { ..span, from: time })
  fewer_total_less(forecast, forecast.parts.size, rest, listed.range_of(span), listed)
}

pub proof fn none_is_negative(forecast: Forecast, span: Span, listed: Traffic) {
  claim is_not_negative(forecast.expected(span, listed))

  baskets = listed.range_of(span)
  fewer_total_less(forecast, forecast.parts.size, baskets, baskets, listed)
}
