// Works out why a shelf was empty, from the deliveries and counts around the episode.
import ./book { Book, Entry, Kind }
import ./traffic { Range, Span }
import ./wall_time { Time, day_of }

pub table Cause    | title: Str         | is_missing: Bool {
  out_of_stock     | "out of stock"     | true
  phantom_stock    | "phantom stock"    | true
  back_room        | "back room"        | false
  unrecorded_stock | "unrecorded stock" | false
  unexplained      | "unexplained"      | false
}

// What a count found, and what the book said just before.
pub data Count { time: Time, found: Size, book: Int? }

// The record that decided the cause.
pub type Reason =
  | counted(Count)
  | book_was_empty
  | book_had_remnant
  | written_off(Time)
  | resumed_without_delivery
  | resumed_on_arrival
  | delivery_did_not_help
  | no_record

// The record that came just before sales began again, or the delisting that kept them from it.
pub type Ending =
  | delivery(Time)
  | count_correction(Time)
  | count(Time)
  | customer_return(Time)
  | nothing_recorded
  | left_range(Time)
  | ongoing

// `book` is the lowest book stock before any delivery or count, or before a write-off that's the
// reason. It starts afresh if write-offs emptied it early. `reason_book` is that of the episode
// that the reason came from, which may be a later one. If goods were missing at first, `unshelved`
// is the wait of a delivery that then didn't reach the shelf.
pub data Diagnosis {
  cause: Cause,
  reason: Reason,
  reason_book: Int?,
  ending: Ending,
  book: Int?,
  unshelved: Wait?,
}

// The rest of an episode after a time, apart from the spans in which its goods were `gone`.
pub data Wait { since: Time, gone: List<Span> = [] }

// The positions of the entries between the sales that bound the span.
pub fn entries_during(span: Span, book: Book) -> Range {
  claim result.end <= book.entries.size
  claim every at, entry in book.entries {
    if span.has(entry.time) { result.first <= at < result.end }
  }

  claim every entry in book.entries[result.first..result.end] { span.reaches(entry.time) }

  first = book.position_at(span.from)
  to = span.to else return Range { first, end: book.entries.size }
  end = book.entries.partition_point(
    entry => entry.time < to or (entry.time == to and entry.kind is :delivery | :customer_return)
  )
  Range { first, end: max(first, end) }
}

// An episode's part of a product's book, which is the entries at the positions `during`. Up to
// `remnant` units are too few to stock a shelf. Half of the episode's baskets had passed at
// `halfway`, and `early_write_off` is the last write-off that emptied the book by then.
data EpisodeBook {
  book: read Book,
  span: Span,
  during: Range,
  remnant: Size,
  halfway: Time,
  early_write_off: Size? = none,
} where during.end <= book.entries.size

fn EpisodeBook.new(span: Span, book: Book, remnant: Size, halfway: Time) -> EpisodeBook {
  episode = EpisodeBook { book, span, during: entries_during(span, book), remnant, halfway }
  EpisodeBook { ..episode, early_write_off: episode.find_early_write_off() }
}

fn EpisodeBook.first(self, from: Size, is_wanted: fn(Entry) -> Bool) -> Size? {
  from + try @book.entries[from..@during.end].find_where(is_wanted)
}

fn EpisodeBook.last(self, is_wanted: fn(Entry) -> Bool) -> Size? {
  @during.first + try @book.entries[@during.first..@during.end].find_last_where(is_wanted)
}

fn EpisodeBook.count_at(self, position: Size) -> Count {
  entry = @book.entries[position]
  Count { time: entry.time, found: entry.units, book: @book.stock_before(position) }
}

fn is_delivery_or_count(entry: Entry) -> Bool { entry.kind is :delivery | :count }

spec fn EpisodeBook.returns_until(self, position: Int) -> Int {
  if not (@during.first <= position <= @book.entries.size) { return 0 }
  @book.entries[@during.first..position].sum(e => if e.kind == :customer_return {
    e.units
  } else {
    0
  })
}

spec fn EpisodeBook.has_no_returns(self) -> Bool {
  every at in @during.first..@during.end { @book.entries[at].kind != :customer_return }
}

// The units that customers brought back during the episode, before this position. They weren't in
// the store when the shelf went empty.
fn EpisodeBook.returned_before(self, position: Size) -> Int {
  claim result >= 0 and result == @returns_until(position)
  claim if @has_no_returns() and position <= @during.end { result == 0 }

  @book.entries[@during.first..position].sum(entry => if entry.kind == :customer_return {
    entry.units
  } else {
    0
  })
}

// What's left of some units that were in the store before this position, without those returns.
fn EpisodeBook.without_returns(self, units: Int, position: Size) -> Int {
  units - @returned_before(position)
}

fn EpisodeBook.stock_without_returns(self, position: Size) -> Int? {
  @without_returns(try @book.stock_before(position), position)
}

// Whether the book had more than returns before this position.
fn EpisodeBook.has_goods_before(self, position: Size) -> Bool {
  @stock_without_returns(position) is some(units) and units > 0
}

// The book stock before a position, or 0 if that's nothing but returns. One that has more is taken
// as it is, since it may be the returns that were written off.
fn EpisodeBook.stock_unless_all_returns(self, position: Size) -> Int? {
  units = try @book.stock_before(position)
  if @has_goods_before(position) { units } else { min(units, 0) }
}

// Whether the entry is a count that found no more than this many units, apart from returns.
fn EpisodeBook.is_count_of_at_most(self, units: Int, at: Size) -> Bool {
  @book.entries[at].kind == :count and @without_returns(@book.entries[at].units, at) <= units
}

fn EpisodeBook.is_empty_count(self, at: Size) -> Bool { @is_count_of_at_most(0, at) }
fn EpisodeBook.is_remnant_count(self, at: Size) -> Bool { @is_count_of_at_most(@remnant, at) }

fn EpisodeBook.last_empty_count(self) -> Size? {
  claim if result is some(at) {
    @during.first <= at < @during.end and @book.entries[at].kind == :count
  }

  claim every at in @during.first..@during.end {
    if @book.entries[at].kind == :count and @book.entries[at].units == 0 {
      result is some(last) and at <= last
    }
  }

  for at in reverse @during.first..@during.end {
    if @is_empty_count(at) { return at }
  }

  none
}

// Whether returns supplied all that was sold from the episode's end to the next delivery or count.
fn EpisodeBook.sold_only_returns(self) -> Bool {
  var left = @returned_before(@during.end)
  for entry in @book.entries[@during.end..] {
    if left < 0 or is_delivery_or_count(entry) { break }
    if entry.kind != :write_off { left += entry.movement() }
  }

  left >= 0
}

fn EpisodeBook.empties_book(self, at: Size) -> Bool {
  @book.entries[at].kind == :write_off and @has_goods_before(at) and not @has_goods_before(at + 1)
}

// Whether the book has nothing but returns before this position.
spec fn EpisodeBook.is_empty_at(self, position: Size) -> Bool {
  position <= @during.end
    and @book.stock_before(position) is some(units)
    and units <= @returns_until(position)
}

fn EpisodeBook.find_early_write_off(self) -> Size? {
  claim if result is some(last) { @during.first <= last and @is_empty_at(last + 1) }
  claim every at in @during.first..@during.end {
    if @has_no_returns() and is_emptied_at(at, @book) and @book.entries[at].time <= @halfway {
      result is some(last) and at <= last
    }
  }

  for at in reverse @during.first..@during.end {
    if @book.entries[at].time <= @halfway and @empties_book(at) { return at }
  }

  none
}

// The lowest book stock from this position until the next delivery or count.
fn EpisodeBook.lowest_stock(self, from: Size) -> Int? {
  claim if @is_empty_at(from) { result is some(units) and units <= 0 }

  end = @first(from, is_delivery_or_count) else @during.end
  var lowest = try @stock_unless_all_returns(end)
  for at in from..end {
    invariant at == from or not @is_empty_at(from) or lowest <= 0

    lowest = min(lowest, try @stock_unless_all_returns(at))
  }

  lowest
}

// The delivery that's judged to have come just before the sale that ended the episode, though it
// was booked later that day. The book keeps it at its booked time, and had to have no more than a
// remnant, apart from returns.
fn EpisodeBook.late_booking(self) -> Entry? {
  claim if result is not none {
    @span.to is some(to) and any at in @during.end..@book.entries.size {
      @book.entries[at].kind == :delivery
        and @book.entries[at].time.floor_div(86_400) == to.floor_div(86_400)
    }
  }

  day = day_of(try @span.to)
  if (try @stock_without_returns(@during.end)) > @remnant { return none }
  if @first(@during.first, entry => entry.kind == :delivery) is not none { return none }
  for entry in @book.entries[@during.end..] {
    if day_of(entry.time) != day { break }
    if entry.kind == :delivery { return entry }
  }

  none
}

// The units of such a delivery that had come before the entry at this position, and weren't booked.
fn EpisodeBook.unbooked_before(self, position: Size) -> Int {
  late = @late_booking() else return 0
  if position >= @during.end and @book.entries[position].time < late.time { late.units } else { 0 }
}

fn EpisodeBook.ending(self, is_stalled: fn(Wait) -> Bool) -> Ending {
  if @span.to is none { return :ongoing }

  // Returns don't count toward the cause, but they can end an episode. If they took the book over a
  // remnant, the sale needs no late booking to explain it.
  is_book_low = @book.stock_before(@during.end) is some(units) and units <= @remnant
  if is_book_low and @late_booking() is some(late) { return :delivery(late.time) }

  for kind in [Kind.delivery, :count, :customer_return] {
    at = @last(entry => entry.kind == kind) else continue
    time = @book.entries[at].time
    if is_stalled(Wait { since: time }) { continue }
    if kind == :delivery { return :delivery(time) }
    if kind == :customer_return { return :customer_return(time) }
    count = @count_at(at)
    is_correction = count.book is some(book) and book != count.found
    return if is_correction { :count_correction(time) } else { :count(time) }
  }

  :nothing_recorded
}

// How long a delivery's goods, or those of a later one, were there to be shelved.
fn EpisodeBook.wait_after(self, delivery: Size) -> Wait {
  claim result.since == @book.entries[delivery].time

  var gone = List<Span>(), held = 0, gone_since: Time? = none, is_counted = false
  for at in delivery..@during.end {
    entry = @book.entries[at]
    if entry.kind == :delivery {
      if held == 0 { is_counted = false }
      held += entry.units
      if gone_since.take() is some(from) { gone.push(Span { from, to: entry.time }) }
    } else if entry.kind == :count {
      is_counted = true
    } else if entry.kind == :write_off and held > 0 {
      // One of more than was delivered is partly of older stock, so the book says what it left.
      left = if entry.units > held {
        @stock_unless_all_returns(at + 1) else 0
      } else {
        held - entry.units
      }

      // After an early write-off, or one that empties a book that was just counted, nothing is left
      // of the delivery, however much of it was booked.
      is_all_gone = @early_write_off == at or (is_counted and @empties_book(at))
      held = if is_all_gone { 0 } else { left.clamp(0, held) }
      if held == 0 { gone_since = entry.time }
    }
  }

  if gone_since is some(from) { gone.push(Span { from, to: @span.to }) }
  Wait { since: @book.entries[delivery].time, gone }
}

// The first delivery since any count of none. Earlier ones can't have been in the store after that.
fn EpisodeBook.first_delivery(self) -> Size? {
  @first(@last_empty_count() else @during.first, entry => entry.kind == :delivery)
}

// Whether goods were delivered, and weren't all soon written off or sent away.
fn EpisodeBook.has_lasting_delivery(self, is_stalled: fn(Wait) -> Bool) -> Bool {
  wait = @wait_after(@first_delivery() else return false)
  last = @last(entry => entry.kind == :delivery) else panic("it has a first")
  is_gone_at_end =
    wait.gone.any(span => span.from >= @book.entries[last].time and span.to == @span.to)
  not is_gone_at_end or is_stalled(wait)
}

// Whether sales began again with nothing to supply them: no lasting delivery, no late booking, and
// too few returns.
fn EpisodeBook.resumed_unaided(self, is_stalled: fn(Wait) -> Bool) -> Bool {
  @span.to is not none
    and @late_booking() is none
    and not @sold_only_returns()
    and not @has_lasting_delivery(is_stalled)
}

// The first count from this position on, unless a delivery comes before it.
fn EpisodeBook.count_before_delivery(self, from: Size) -> Size? {
  at = try @first(from, is_delivery_or_count)
  if @book.entries[at].kind == :count { at } else { none }
}

// The position of the next delivery from this one on, or else the episode's end.
fn EpisodeBook.until_delivery(self, from: Size) -> Size {
  @first(from, entry => entry.kind == :delivery) else @during.end
}

// The first count from this position on that found more than a remnant, before any delivery.
fn EpisodeBook.ample_count(self, from: Size) -> Size? {
  for at in from..@until_delivery(from) {
    if @book.entries[at].kind == :count and not @is_remnant_count(at) { return at }
  }

  none
}

// The position of the first count from this one on, even if it came after the episode's end.
fn EpisodeBook.next_count(self, from: Size) -> Size? {
  from + try @book.entries[from..].find_where(entry => entry.kind == :count)
}

// The position of the episode's last count before a delivery follows the one at this position.
fn EpisodeBook.last_recount(self, count: Size) -> Size {
  last = @book.entries[count..@until_delivery(count)].find_last_where(entry => entry.kind == :count)
  count + (last else panic("the first is a count"))
}

// How many of a delivery's units a later count found. It came to a store with nothing but returns
// and a `leftover`, so the count has to account first for them, and for all that has moved since.
fn EpisodeBook.found_of(self, delivery: Size, count: Size, leftover: Int) -> Int {
  moved = @book.entries[delivery + 1..count].sum(entry => entry.movement())
  @without_returns(@book.entries[count].units - moved, delivery) - leftover
}

// The next count, if it found most of a delivery missing. More than a remnant of it during the
// episode shows that it came all the same.
fn EpisodeBook.count_that_missed(self, delivery: Size, leftover: Int = 0) -> Count? {
  count = try @next_count(delivery)
  if count < @during.end {
    last = @last_recount(count)
    if not @is_remnant_count(last) and @found_of(delivery, last, leftover) > @remnant {
      return none
    }
  }

  is_mostly_found = 2 * @found_of(delivery, count, leftover) >= @book.entries[delivery].units
  if is_mostly_found { none } else { @count_at(count) }
}

// Whether a count and its recounts each found only a remnant, or the last did and a delivery
// followed.
fn EpisodeBook.comes_to_remnant(self, count: Size) -> Bool {
  last = @last_recount(count)
  @ample_count(count) is none or (@is_remnant_count(last) and @closing_remnant() != last)
}

// The count that found a remnant or less, if the episode has no delivery or count after it.
fn EpisodeBook.closing_remnant(self) -> Size? {
  claim if @during == entries_during(@span, @book) and was_counted_low(@span, @book, @remnant) {
    result is not none
  }

  at = try @last(is_delivery_or_count)
  if @is_remnant_count(at) and @late_booking() is none { at } else { none }
}

// The write-off that emptied the book before any delivery or count, from this position on, if it
// came after `halfway`.
fn EpisodeBook.late_write_off(self, from: Size) -> Size? {
  claim if @is_empty_at(from) { result is none }

  for at in from..@during.end {
    entry = @book.entries[at]
    if is_delivery_or_count(entry) or not @has_goods_before(at) { break }
    if entry.time > @halfway and not @has_goods_before(at + 1) { return at }
  }

  none
}

spec fn EpisodeBook.has_delivery(self, from: Size, time: Time) -> Bool {
  any at in from..@during.end {
    @book.entries[at].kind == :delivery and @book.entries[at].time == time
  }
}

// The deliveries that may have waited are those from position `from` on. `leftover` is what the
// store still had of a counted remnant when the first of them came.
data Restock { from: Size = 0, leftover: Int = 0 }

// The wait of the goods that sat in the back room, if any did. None are left to fetch from before a
// count of none, or a closing remnant.
fn EpisodeBook.unshelved(self, restock: Restock, is_stalled: fn(Wait) -> Bool) -> Wait? {
  claim if result is some(wait) {
    @closing_remnant() is none and @has_delivery(@last_empty_count() else @during.first, wait.since)
  }

  if @closing_remnant() is not none { return none }
  var earliest: Wait? = none
  for at in max(restock.from, try @first_delivery())..@during.end {
    if @book.entries[at].kind != :delivery { continue }
    wait = @wait_after(at)
    if not is_stalled(wait) { break }
    if @count_that_missed(at, restock.leftover) is not none { continue }

    // A delivery that soon went again is named only if none waited long by itself.
    first_gone = wait.gone.first_items(1).map(span => Span { ..span, to: @span.to })
    if is_stalled(Wait { ..wait, gone: first_gone }) { return wait }
    earliest = earliest else wait
  }

  earliest
}

// What the rules for causes go by. They read the episode's entries from position `start`, which is
// after any early write-off, since nothing before that explains the empty shelf. `book` is the
// lowest book stock from there until a delivery or count.
data Inquiry { episode: EpisodeBook, start: Size, book: Int?, resumed_unaided: Bool }

fn Inquiry.new(episode: EpisodeBook, is_stalled: fn(Wait) -> Bool) -> Inquiry {
  start = if episode.early_write_off is some(at) { at + 1 } else { episode.during.first }
  Inquiry {
    episode,
    start,
    book: episode.lowest_stock(start),
    resumed_unaided: episode.resumed_unaided(is_stalled),
  }
}

// `book` is the book stock to report.
data Verdict { cause: Cause, reason: Reason, book: Int?, restock: Restock = Restock {} }

// The first rule that fits decides, so each may assume that none before it did.
fn Inquiry.judge(self, is_stalled: fn(Wait) -> Bool) -> Verdict {
  @by_count_of_none()
    else @by_short_count()
    else @by_counted_goods()
    else @by_resumed_sales()
    else @by_empty_book()
    else @by_later_count()
    else @by_stalled_delivery(is_stalled)
    else @by_how_it_ended()
}

// 1. A count of none settles the matter, unless the next one finds the goods after all.
fn Inquiry.by_count_of_none(self) -> Verdict? {
  last = try @episode.last_empty_count()
  if last < @start { return none }
  if @episode.count_before_delivery(last + 1) is some(recount) { return @as_counted(recount) }
  for at in @start..=last {
    if @episode.is_empty_count(at) and @episode.has_goods_before(at) {
      return @never_there(@counted(at))
    }
  }

  @ran_out(@counted(last))
}

// 2. A count before any delivery found most of the book's goods gone. That's why the shelf was
//    empty
// if the counts came down to a remnant, and sales didn't begin again by themselves.
fn Inquiry.by_short_count(self) -> Verdict? {
  count = try @episode.count_before_delivery(@start)
  is_cause = @is_far_short(count) and @episode.comes_to_remnant(count) and not @resumed_unaided
  if is_cause { @never_there(@counted(count)) } else { none }
}

// 3. Any other count before a delivery shows by itself what the store had, whatever the book said.
fn Inquiry.by_counted_goods(self) -> Verdict? {
  @as_counted(try @episode.count_before_delivery(@start))
}

// 4. Sales that began again with no delivery were of goods that the store had all along.
fn Inquiry.by_resumed_sales(self) -> Verdict? {
  if not @resumed_unaided { return none }
  @in_store(
    if @is_book_empty() { :unrecorded_stock } else { :back_room },
    :resumed_without_delivery,
  )
}

// 5. An empty book is believed.
fn Inquiry.by_empty_book(self) -> Verdict? {
  if @is_book_empty() { @ran_out(:book_was_empty) } else { none }
}

// 6. An error in the book stays until the next count. So even one that came after a delivery, or
// after the episode, shows whether the book's goods existed.
fn Inquiry.by_later_count(self) -> Verdict? {
  (units, count) = (try @book, try @episode.next_count(@start))
  is_during = count < @episode.during.end
  if @is_far_short(count) {
    @never_there(@counted(count))
  } else if is_during and @episode.is_remnant_count(count) {
    // What was delivered before it has gone, so only a later delivery can have waited.
    @as_counted(count, deliveries_from: count)
  } else if units > @episode.remnant {
    @in_store(:back_room, @counted(count))
  } else {
    @ran_out(if is_during { @counted(count) } else { :book_had_remnant })
  }
}

// 7. A delivery that didn't bring sales back was left in the back room, unless it never came.
fn Inquiry.by_stalled_delivery(self, is_stalled: fn(Wait) -> Bool) -> Verdict? {
  delivery = try @episode.first_delivery()
  if not is_stalled(@episode.wait_after(delivery)) { return none }
  if @episode.count_that_missed(delivery) is some(count) { return @ran_out(:counted(count)) }
  @in_store(:back_room, :delivery_did_not_help)
}

// 8. If it has ended, nothing sold until more arrived, so any goods on the book weren't there.
fn Inquiry.by_how_it_ended(self) -> Verdict {
  if @episode.span.to is none {
    Verdict { cause: :unexplained, reason: :no_record, book: @book }
  } else if @book is none {
    @ran_out(:resumed_on_arrival)
  } else {
    @never_there(:resumed_on_arrival)
  }
}

// The verdict on goods that were in the store. Nobody is sent for them if the episode's last count
// found only a remnant, whatever came before it.
fn Inquiry.in_store(self, cause: Cause, reason: Reason) -> Verdict {
  at = @episode.closing_remnant() else return Verdict { cause, reason, book: @book }
  @ran_out(@counted(at))
}

// The verdict on goods that ran out. They weren't out of stock if the book had them for most of the
// silence, until a late write-off.
fn Inquiry.ran_out(self, reason: Reason, restock: Restock = Restock {}) -> Verdict {
  at = @episode.late_write_off(@start)
    else return Verdict { cause: :out_of_stock, reason, book: @book, restock }
  Verdict {
    cause: :phantom_stock,
    reason: :written_off(@episode.book.entries[at].time),
    book: @episode.book.stock_before(at),
    restock,
  }
}

// The verdict on goods that only the book had.
fn Inquiry.never_there(self, reason: Reason) -> Verdict {
  Verdict { cause: :phantom_stock, reason, book: @book }
}

// The verdict on goods that a count found. They were in the back room, unless they were a remnant,
// and no recount found more before the next delivery.
fn Inquiry.as_counted(self, count: Size, deliveries_from: Size = 0) -> Verdict {
  if @episode.ample_count(count) is some(at) { return @in_store(:back_room, @counted(at)) }
  left =
    @episode.stock_without_returns(@episode.until_delivery(count)) else panic("it has been counted")
  @ran_out(@counted(count), Restock { from: deliveries_from, leftover: max(left, 0) })
}

fn Inquiry.counted(self, at: Size) -> Reason { :counted(@episode.count_at(at)) }
fn Inquiry.is_book_empty(self) -> Bool { @book is some(units) and units <= 0 }

// Whether the book had goods, and the count at this position is short by more than half of them.
fn Inquiry.is_far_short(self, at: Size) -> Bool {
  count = @episode.count_at(at)
  (some(units), some(expected)) = (@book, count.book) else return false
  0 < units < 2 * (expected + @episode.unbooked_before(at) - count.found)
}

// Whether a count in the span found none of the product, and nothing was delivered or counted after
// it.
pub spec fn was_counted_missing(span: Span, book: Book) -> Bool {
  any at, entry in book.entries {
    span.has(entry.time)
      and entry.kind == :count
      and entry.units == 0
      and every later in book.entries[at + 1..] {
        later.kind is not :delivery | :count or (span.to is some(to) and later.time > to)
      }
  }
}

// Whether a count in the span found a remnant or less, and neither a count in the span nor a
// delivery by the end of its last day came after it.
pub spec fn was_counted_low(span: Span, book: Book, remnant: Int) -> Bool {
  any at, entry in book.entries {
    span.has(entry.time)
      and entry.kind == :count
      and entry.units <= remnant
      and every later in book.entries[at + 1..] {
        match later.kind {
          :count => not span.has(later.time)
          :delivery => span.to is some(to) and later.time.floor_div(86_400) > to.floor_div(86_400)
          else => true
        }
      }
  }
}

spec fn is_emptied_at(at: Int, book: Book) -> Bool {
  0 <= at < book.entries.size
    and book.entries[at].kind == :write_off
    and (book.stock_before(at), book.stock_before(at + 1)) is (some(before), some(after))
    and after <= 0 < before
}

// Whether a write-off in the span emptied the book by this time, with no count in the span after it
// and no return in the span at all.
pub spec fn was_written_off(span: Span, book: Book, time: Time) -> Bool {
  (every entry in book.entries {
    entry.kind != :customer_return or not span.reaches(entry.time)
  })
    and any at, entry in book.entries {
      span.has(entry.time)
        and entry.time <= time
        and is_emptied_at(at, book)
        and every later in book.entries[at + 1..] {
          later.kind != :count or not span.reaches(later.time)
        }
    }
}

// Whether staff would go looking for goods in the store.
pub spec fn Diagnosis.starts_a_search(self) -> Bool {
  @cause is :back_room | :unrecorded_stock or @unshelved is not none
}

// `remnant` is the most units that make one. Half of the span's baskets had passed at `halfway`.
// `is_stalled` says whether a wait was improbably long for a stocked shelf.
pub fn diagnose(
  span: Span,
  book: Book,
  remnant: Size,
  halfway: Time,
  is_stalled: pure fn(Wait) -> Bool,
) -> Diagnosis {
  // Nobody is sent to the back room for goods that aren't there.
  claim if was_counted_missing(span, book) {
    result.cause is :out_of_stock | :phantom_stock and result.unshelved is none
  }

  // Nor for a remnant.
  claim if was_counted_low(span, book, remnant) { not result.starts_a_search() }

  // Nor for goods that were written off before half of the baskets.
  claim if was_written_off(span, book, halfway) { result.cause != :back_room }

  // Only a delivery during the episode can have waited in the back room.
  claim if result.unshelved is some(wait) {
    result.cause.is_missing
      and span.reaches(wait.since)
      and book.entries.any(entry => entry.kind == :delivery and entry.time == wait.since)
  }

  episode = EpisodeBook(span, book, remnant, halfway)
  verdict = Inquiry(episode, is_stalled).judge(is_stalled)
  Diagnosis {
    cause: verdict.cause,
    reason: verdict.reason,
    reason_book: verdict.book,
    ending: episode.ending(is_stalled),
    book: verdict.book,
    unshelved: if verdict.cause.is_missing {
      episode.unshelved(verdict.restock, is_stalled)
    } else {
      none
    },
  }
}

// An episode that no sale ended is over once its product has left the range. Its cause stays.
pub fn Diagnosis.ended_by_leaving(self, left_at: Time?) -> Diagnosis {
  claim result == Diagnosis { ..self, ending: result.ending }

  if @ending is :ongoing and left_at is some(time) {
    Diagnosis { ..self, ending: :left_range(time) }
  } else {
    self
  }
}

// Whether the goods are taken to have been in the store only because sales began again.
pub fn Diagnosis.rests_on_resumed_sales(self) -> Bool {
  @cause is :back_room | :unrecorded_stock and @reason is :resumed_without_delivery
}

// Whether no more than a remnant sold between two episodes, with no delivery or count. A slip
// that was taken off at the time of a sale didn't sell.
pub fn are_split_by_strays(first: Span, second: Span, book: Book, remnant: Size) -> Bool {
  end = book.position_at(second.from)
  if book.entries[entries_during(first, book).end..end].any(is_delivery_or_count) { return false }

  resumed = first.to else panic("another episode follows it")
  var sold = 0
  for moment in book.entries[book.position_at(resumed - 1)..end].chunks_by(entry => entry.time) {
    at_till = moment.filter(entry => entry.kind is :sale | :customer_return)
    sold += max(-at_till.sum(entry => entry.movement()), 0)
    if sold > remnant { return false }
  }

  true
}
