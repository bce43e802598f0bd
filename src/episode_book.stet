// An episode's part of its product's book, and what the counts, returns and write-offs there show.
import ./book { Book, Entry }
import ./book_facts { is_emptied_at, was_counted_low }
import ./traffic { Range, Span }
import ./wall_time { Time, day_of }

// What a count found, and what the book said just before.
pub data Count { time: Time, found: Size, book: Int? }

// An episode's part of a product's book, which is the entries at the positions `during`. Up to
// `remnant` units are too few to stock a shelf. Half of the episode's baskets had passed at
// `halfway`, and `early_write_off` is the last write-off that emptied the book by then.
// `last_empty_count` is the last count that found nothing but returns.
pub data EpisodeBook {
  book: read Book,
  span: Span,
  during: Range,
  remnant: Size,
  halfway: Time,
  early_write_off: Size? = none,
  last_empty_count: Size? = none,
} where during.end <= book.entries.size

pub fn EpisodeBook.new(span: Span, book: Book, remnant: Size, halfway: Time) -> EpisodeBook {
  episode = EpisodeBook { book, span, during: entries_during(span, book), remnant, halfway }
  EpisodeBook {
    ..episode,
    early_write_off: episode.find_early_write_off(),
    last_empty_count: episode.find_last_empty_count(),
  }
}

// The positions of the entries between the sales that bound the span.
pub fn entries_during(span: Span, book: Book) -> Range {
  claim result.end <= book.entries.size
  claim every at, entry in book.entries {
    if span.has(entry.time) { result.first <= at < result.end }
  }

  claim every entry in book.entries[result.first..result.end] { span.reaches(entry.time) }

  first = book.position_at(span.from)
  to = span.to else return Range { first, end: book.entries.size }
  end = book.entries.partition_point(
    entry => entry.time < to or (entry.time == to and entry.kind is :delivery | :customer_return)
  )
  Range { first, end: max(first, end) }
}

pub fn is_delivery_or_count(entry: Entry) -> Bool { entry.kind is :delivery | :count }

fn EpisodeBook.first(self, from: Size, is_wanted: fn(Entry) -> Bool) -> Size? {
  from + try @book.entries[from..@during.end].find_where(is_wanted)
}

pub fn EpisodeBook.last(self, is_wanted: fn(Entry) -> Bool) -> Size? {
  @during.first + try @book.entries[@during.first..@during.end].find_last_where(is_wanted)
}

// The position of the next delivery from this one on, or else the episode's end.
pub fn EpisodeBook.until_delivery(self, from: Size) -> Size {
  @first(from, entry => entry.kind == :delivery) else @during.end
}

spec fn EpisodeBook.returns_until(self, position: Int) -> Int {
  if not (@during.first <= position <= @book.entries.size) { return 0 }
  @book.entries[@during.first..position].sum(e => if e.kind == :customer_return {
    e.units
  } else {
    0
  })
}

spec fn EpisodeBook.has_no_returns(self) -> Bool {
  every at in @during.first..@during.end { @book.entries[at].kind != :customer_return }
}

// The units that customers brought back during the episode, before this position. They weren't in
// the store when the shelf went empty.
fn EpisodeBook.returned_before(self, position: Size) -> Int {
  claim result >= 0 and result == @returns_until(position)
  claim if @has_no_returns() and position <= @during.end { result == 0 }

  @book.entries[@during.first..position].sum(entry => if entry.kind == :customer_return {
    entry.units
  } else {
    0
  })
}

// What's left of some units that were in the store before this position, without those returns.
pub fn EpisodeBook.without_returns(self, units: Int, position: Size) -> Int {
  units - @returned_before(position)
}

pub fn EpisodeBook.stock_without_returns(self, position: Size) -> Int? {
  @without_returns(try @book.stock_before(position), position)
}

// Whether the book had more than returns before this position.
pub fn EpisodeBook.has_goods_before(self, position: Size) -> Bool {
  // Returns take a pass over the episode to add up, which an empty book doesn't need.
  @book.stock_before(position) is some(units)
    and units > 0
    and @without_returns(units, position) > 0
}

// The book stock before a position, or 0 if that's nothing but returns. One that has more is taken
// as it is, since it may be the returns that were written off.
pub fn EpisodeBook.stock_unless_all_returns(self, position: Size) -> Int? {
  units = try @book.stock_before(position)
  if @has_goods_before(position) { units } else { min(units, 0) }
}

// Whether returns supplied all that was sold from the episode's end to the next delivery or count.
pub fn EpisodeBook.sold_only_returns(self) -> Bool {
  var left = @returned_before(@during.end)
  for entry in @book.entries[@during.end..] {
    if left < 0 or is_delivery_or_count(entry) { break }
    if entry.kind != :write_off { left += entry.movement() }
  }

  left >= 0
}

// Whether the book has nothing but returns before this position.
pub spec fn EpisodeBook.is_empty_at(self, position: Size) -> Bool {
  position <= @during.end
    and @book.stock_before(position) is some(units)
    and units <= @returns_until(position)
}

// The lowest book stock from this position until the next delivery or count.
pub fn EpisodeBook.lowest_stock(self, from: Size) -> Int? {
  claim if @is_empty_at(from) { result is some(units) and units <= 0 }

  end = @first(from, is_delivery_or_count) else @during.end
  var lowest = try @stock_unless_all_returns(end)
  for at in from..end {
    invariant at == from or not @is_empty_at(from) or lowest <= 0

    lowest = min(lowest, try @stock_unless_all_returns(at))
  }

  lowest
}

pub fn EpisodeBook.count_at(self, position: Size) -> Count {
  entry = @book.entries[position]
  Count { time: entry.time, found: entry.units, book: @book.stock_before(position) }
}

// Whether the entry is a count that found no more than this many units, apart from returns.
fn EpisodeBook.is_count_of_at_most(self, units: Int, at: Size) -> Bool {
  @book.entries[at].kind == :count and @without_returns(@book.entries[at].units, at) <= units
}

pub fn EpisodeBook.is_empty_count(self, at: Size) -> Bool { @is_count_of_at_most(0, at) }
pub fn EpisodeBook.is_remnant_count(self, at: Size) -> Bool { @is_count_of_at_most(@remnant, at) }

fn EpisodeBook.find_last_empty_count(self) -> Size? {
  claim if result is some(at) {
    @during.first <= at < @during.end and @book.entries[at].kind == :count
  }

  claim every at in @during.first..@during.end {
    if @book.entries[at].kind == :count and @book.entries[at].units == 0 {
      result is some(last) and at <= last
    }
  }

  for at in reverse @during.first..@during.end {
    if @is_empty_count(at) { return at }
  }

  none
}

// The position of the first count from this one on, even if it came after the episode's end.
pub fn EpisodeBook.next_count(self, from: Size) -> Size? {
  from + try @book.entries[from..].find_where(entry => entry.kind == :count)
}

// The first count from this position on, unless a delivery comes before it.
pub fn EpisodeBook.count_before_delivery(self, from: Size) -> Size? {
  at = try @first(from, is_delivery_or_count)
  if @book.entries[at].kind == :count { at } else { none }
}

// The first count from this position on that found more than a remnant, before any delivery.
pub fn EpisodeBook.ample_count(self, from: Size) -> Size? {
  for at in from..@until_delivery(from) {
    if @book.entries[at].kind == :count and not @is_remnant_count(at) { return at }
  }

  none
}

// The position of the episode's last count before a delivery follows the one at this position.
pub fn EpisodeBook.last_recount(self, count: Size) -> Size {
  last = @book.entries[count..@until_delivery(count)].find_last_where(entry => entry.kind == :count)
  count + (last else panic("the first is a count"))
}

// The count that found a remnant or less, if the episode has no delivery or count after it.
pub fn EpisodeBook.closing_remnant(self) -> Size? {
  claim if @during == entries_during(@span, @book) and was_counted_low(@span, @book, @remnant) {
    result is not none
  }

  at = try @last(is_delivery_or_count)
  if @is_remnant_count(at) and @late_booking() is none { at } else { none }
}

// Whether a count and its recounts each found only a remnant, or the last did and a delivery
// followed.
pub fn EpisodeBook.comes_to_remnant(self, count: Size) -> Bool {
  last = @last_recount(count)
  @ample_count(count) is none or (@is_remnant_count(last) and @closing_remnant() != last)
}

// The first delivery since any count of none. Earlier ones can't have been in the store after that.
pub fn EpisodeBook.first_delivery(self) -> Size? {
  claim if result is some(at) {
    (@last_empty_count else @during.first) <= at < @during.end
      and @book.entries[at].kind == :delivery
  }

  @first(@last_empty_count else @during.first, entry => entry.kind == :delivery)
}

pub fn EpisodeBook.empties_book(self, at: Size) -> Bool {
  @book.entries[at].kind == :write_off and @has_goods_before(at) and not @has_goods_before(at + 1)
}

fn EpisodeBook.find_early_write_off(self) -> Size? {
  claim if result is some(last) { @during.first <= last and @is_empty_at(last + 1) }
  claim every at in @during.first..@during.end {
    if @has_no_returns() and is_emptied_at(at, @book) and @book.entries[at].time <= @halfway {
      result is some(last) and at <= last
    }
  }

  for at in reverse @during.first..@during.end {
    if @book.entries[at].time <= @halfway and @empties_book(at) { return at }
  }

  none
}

// The write-off after `halfway` that emptied the book, if no delivery or count came between this
// position and it.
pub fn EpisodeBook.late_write_off(self, from: Size) -> Size? {
  claim if @is_empty_at(from) { result is none }

  for at in from..@during.end {
    entry = @book.entries[at]
    if is_delivery_or_count(entry) or not @has_goods_before(at) { break }
    if entry.time > @halfway and not @has_goods_before(at + 1) { return at }
  }

  none
}

// The delivery that's judged to have come just before the sale that ended the episode, though it
// was booked later that day. The book keeps it at its booked time, and had to have no more than a
// remnant, apart from returns.
pub fn EpisodeBook.late_booking(self) -> Entry? {
  claim if result is not none {
    @span.to is some(to) and any at in @during.end..@book.entries.size {
      @book.entries[at].kind == :delivery
        and @book.entries[at].time.floor_div(86_400) == to.floor_div(86_400)
    }
  }

  day = day_of(try @span.to)
  if (try @stock_without_returns(@during.end)) > @remnant { return none }
  if @first(@during.first, entry => entry.kind == :delivery) is not none { return none }
  for entry in @book.entries[@during.end..] {
    if day_of(entry.time) != day { break }
    if entry.kind == :delivery { return entry }
  }

  none
}

// The units of such a delivery that had come before the entry at this position, and weren't booked.
pub fn EpisodeBook.unbooked_before(self, position: Size) -> Int {
  late = @late_booking() else return 0
  if position >= @during.end and @book.entries[position].time < late.time { late.units } else { 0 }
}
