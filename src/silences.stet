// The pauses in a product's sales, and which of them are long for that product.
import ./book { Book }
import ./period { Period, covers }
import ./product { Product }
import ./traffic { Span, Traffic }
import ./wall_time { Time }

// A product with fewer silences than this has no ordinary one to compare with.
const min_silences = 10

// A silence is ordinary until it's this many times as long as most of the product's.
const long_factor = 8

// `baskets` is the traffic that passed during it.
pub data Silence { span: Span, baskets: Size }

pub spec fn is_sale_time(book: Book, time: Time) -> Bool {
  any entry in book.entries { entry.kind == :sale and entry.time == time }
}

// Whether nothing was sold in the span, and it ends at a sale if it ends at all.
pub spec fn ends_at_next_sale(span: Span, book: Book) -> Bool {
  (every entry in book.entries {
    if entry.kind == :sale { not span.has(entry.time) }
  }) and if span.to is some(to) { span.from < to and is_sale_time(book, to) } else { true }
}

spec fn ends_before(first: Span, second: Span) -> Bool {
  first.to is some(to) and to <= second.from
}

// Whether each silence ends before the next begins.
pub spec fn are_apart(all: [Silence]) -> Bool { all.sorted((a, b) => ends_before(a.span, b.span)) }

// Before its first sale, a product is only missed once the records show goods in the store.
pub fn first_stocked(book: Book, traffic: Traffic) -> Time? {
  entry =
    try book.entries.first_where(entry => entry.kind is :delivery | :count and entry.units > 0)
  max(entry.time, try traffic.times.first())
}

// Returns the spans between a product's sales, in order, with those before the first sale and after
// the last. Every sale ends one, even a sale that was made after hours.
fn spans_between_sales(book: Book, start: Time?) -> List<Span> {
  claim every span in result { ends_at_next_sale(span, book) }
  claim result.sorted((a, b) => ends_before(a, b))
  claim every entry in book.entries {
    if entry.kind == :sale { result.any(span => span.from == entry.time) }
  }

  var spans = List<Span>(), since = start
  for entry in book.entries {
    if entry.kind != :sale { continue }
    if since is some(from) and from < entry.time { spans.push(Span { from, to: entry.time }) }
    since = entry.time
  }

  if since is some(from) { spans.push(Span { from, to: none }) }
  spans
}

pub fn all_silences(book: Book, traffic: Traffic) -> List<Silence> {
  claim every silence in result {
    ends_at_next_sale(silence.span, book)
      and silence.baskets == traffic.times.list().count(time => silence.span.has(time))
  }

  claim every entry in book.entries {
    if entry.kind == :sale { result.any(silence => silence.span.from == entry.time) }
  }

  claim are_apart(result)

  spans_between_sales(book, first_stocked(book, traffic))
    .map(span => Silence { span, baskets: traffic.baskets_in(span) })
}

// The spans between a product's sales in trading time. Any other sale would add a short silence
// that says nothing of how often it's wanted.
pub fn trading_spans(book: Book, traffic: Traffic) -> List<Span> {
  claim every span in result {
    if span.to is some(to) { traffic.times.list().has(to) }
  }

  traded = Book(book.entries.filter(entry => entry.kind != :sale or traffic.has(entry.time)))
  spans_between_sales(traded, first_stocked(book, traffic))
}

// The silences that a product's others are compared with.
pub fn trading_silences(book: Book, traffic: Traffic) -> List<Silence> {
  claim result.size == trading_spans(book, traffic).size
  claim every silence in result {
    if silence.span.to is some(to) { traffic.times.list().has(to) }
  }

  trading_spans(book, traffic).map(span => Silence { span, baskets: traffic.baskets_in(span) })
}

// Those outside its promotions, which are passed over as an outage is.
pub fn usual_silences(product: Product, listed: Traffic) -> List<Silence> {
  claim every silence in result {
    if silence.span.to is some(to) {
      listed.times.list().has(to) and not covers(product.promoted_periods(), to)
    }
  }

  trading_silences(product.book, listed.without(product.promoted_periods()))
}

// Whether a silence of this many baskets is at least eight times as long as most of `all`. Each of
// those is taken with the basket that ended it, so that a busy product's aren't zero.
pub spec fn is_long(baskets: Int, all: [Silence]) -> Bool {
  all.size >= 10 and 2 * all.count(other => 8 * (other.baskets + 1) <= baskets) > all.size
}

// The silences that fell at least partly in these spells.
pub spec fn within(spells: [Span], all: [Silence]) -> [Silence] {
  all.filter(silence => spells.any(spell => spell.meets(silence.span)))
}

// Whether a silence is long beside those of `all` that fell in these spells.
pub fn is_long_for(spells: [Span], silence: Silence, all: [Silence]) -> Bool {
  claim result == is_long(silence.baskets, within(spells, all))

  others = all.filter(other => spells.any(spell => spell.overlap(other.span) is not none))
  shortest_long(others) is some(shortest) and silence.baskets >= shortest
}

// A promotion's own silences, which are the parts of the product's that fell in it.
pub type Promoted {
  pub readonly period: Period,
  pub readonly silences: List<Silence>,
  shortest_long: Int?,
}
  claim every baskets: Size {
    is_long(baskets, @silences) == (@shortest_long is some(shortest) and baskets >= shortest)
  }

fn Promoted.new(period: Period, spans: [Span], listed: Traffic) -> Promoted {
  claim result.period == period

  first = spans.partition_point(span => span.to is some(to) and to < period.from)
  end = spans.partition_point(span => span.from < period.to)
  silences =
    spans[first..end].map(span => Silence { span, baskets: listed.baskets_in_both(span, period) })
  Promoted { period, shortest_long: shortest_long(silences), silences }
}

pub fn promoted_silences(product: Product, listed: Traffic) -> List<Promoted> {
  claim result.map(promoted => promoted.period) == product.promoted_periods()

  if product.promotions.is_empty() { return [] }
  spans = trading_spans(product.book, listed)
  product.promotions.map(promotion => Promoted(promotion.period, spans, listed))
}

// What a product's silences are compared with.
pub data Yardstick { usual: List<Silence>, promoted: List<Promoted> }

pub fn Yardstick.new(product: Product, listed: Traffic) -> Yardstick {
  Yardstick { usual: usual_silences(product, listed), promoted: promoted_silences(product, listed) }
}

// Whether a silence's part in a promotion is long beside that promotion's own silences.
pub spec fn Yardstick.is_long_in_promotion(self, span: Span, listed: Traffic) -> Bool {
  any promoted in @promoted {
    is_long(
      listed.times.list().count(time => span.has(time) and promoted.period.has(time)),
      promoted.silences,
    )
  }
}

pub spec fn Yardstick.is_long(self, silence: Silence, listed: Traffic) -> Bool {
  is_long(silence.baskets, @usual) or @is_long_in_promotion(silence.span, listed)
}

pub fn Yardstick.has_long_promoted_part(self, span: Span, listed: Traffic) -> Bool {
  claim result == @is_long_in_promotion(span, listed)

  @promoted.any(promoted => {
    promoted.shortest_long is some(shortest)
      and listed.baskets_in_both(span, promoted.period) >= shortest
  })
}

// Returns those of `all` that are long beside the yardstick. No other can become an episode.
pub fn long_silences(all: [Silence], yardstick: Yardstick, listed: Traffic) -> List<Silence> {
  claim result == all.filter(silence => yardstick.is_long(silence, listed))

  usual = shortest_long(yardstick.usual)
  all.filter(silence => {
    (usual is some(shortest) and silence.baskets >= shortest)
      or yardstick.has_long_promoted_part(silence.span, listed)
  })
}

// Whether the product has enough silences to compare with, outside promotions or in one.
pub fn can_be_judged(product: Product, listed: Traffic) -> Bool {
  claim result
    == (usual_silences(product, listed).size >= 10
      or promoted_silences(product, listed).any(promoted => promoted.silences.size >= 10))

  trading_spans(product.book, listed.without(product.promoted_periods())).size >= min_silences
    or promoted_silences(product, listed).any(promoted => promoted.silences.size >= min_silences)
}

// The fewest baskets that make a silence long beside `all`, or none if they're too few to compare.
fn shortest_long(all: [Silence]) -> Int? {
  if all.size < min_silences { return none }
  long_factor * (median_length(all) + 1)
}

spec fn is_median(length: Int, all: [Silence]) -> Bool {
  2 * all.count(s => s.baskets < length) <= all.size < 2 * all.count(s => s.baskets <= length)
}

pub fn median_length(all: [Silence]) -> Size {
  require not all.is_empty()
  claim is_median(result, all)

  sorted = all.sorted_by(silence => silence.baskets)
  sorted[sorted.size / 2].baskets
}
