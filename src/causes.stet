// Works out why a shelf was empty, from the deliveries and counts around the episode.
import ./book { Book, Entry, Kind }
import ./traffic { Range, Span }
import ./wall_time { Time, day_of }

pub table Cause    | title: Str         | is_missing: Bool {
  out_of_stock     | "out of stock"     | true
  phantom_stock    | "phantom stock"    | true
  back_room        | "back room"        | false
  unrecorded_stock | "unrecorded stock" | false
  unexplained      | "unexplained"      | false
}

// What a count found, and what the book said just before.
pub data Count { time: Time, found: Size, book: Int? }

// The record that decided the cause.
pub type Reason =
  | counted(Count)
  | book_was_empty
  | book_had_remnant
  | written_off(Time)
  | resumed_without_delivery
  | resumed_on_arrival
  | delivery_did_not_help
  | no_record

// The record that came just before sales began again, or the delisting that kept them from it.
pub type Ending =
  | delivery(Time)
  | count_correction(Time)
  | count(Time)
  | customer_return(Time)
  | nothing_recorded
  | left_range(Time)
  | ongoing

// `book` is the lowest book stock before any delivery or count, or before a write-off that's the
// reason. It starts afresh if write-offs emptied it early. `reason_book` is that of the episode
// that the reason came from, which may be a later one. If goods were missing at first, `unshelved`
// is the wait of a delivery that then didn't reach the shelf.
pub data Diagnosis {
  cause: Cause,
  reason: Reason,
  reason_book: Int?,
  ending: Ending,
  book: Int?,
  unshelved: Wait?,
}

// The rest of an episode after a time, apart from the spans in which its goods were `gone`.
pub data Wait { since: Time, gone: List<Span> = [] }

// The positions of the entries between the sales that bound the span.
pub fn entries_during(span: Span, book: Book) -> Range {
  claim result.end <= book.entries.size
  claim every at, entry in book.entries {
    if span.has(entry.time) { result.first <= at < result.end }
  }

  claim every entry in book.entries[result.first..result.end] { span.reaches(entry.time) }

  first = book.position_at(span.from)
  to = span.to else return Range { first, end: book.entries.size }
  end = book.entries.partition_point(
    entry => entry.time < to or (entry.time == to and entry.kind is :delivery | :customer_return)
  )
  Range { first, end: max(first, end) }
}

// An episode's part of the book. Its cause goes by the book and the counts from position `start`.
// Up to `remnant` units are too few to stock a shelf.
data EpisodeBook { book: read Book, span: Span, during: Range, start: Size, remnant: Size }
  where during.first <= start <= during.end <= book.entries.size

fn EpisodeBook.first(self, from: Size, is_wanted: fn(Entry) -> Bool) -> Size? {
  from + try @book.entries[from..@during.end].find_where(is_wanted)
}

fn EpisodeBook.last(self, is_wanted: fn(Entry) -> Bool) -> Size? {
  @during.first + try @book.entries[@during.first..@during.end].find_last_where(is_wanted)
}

fn EpisodeBook.count_at(self, position: Size) -> Count {
  entry = @book.entries[position]
  Count { time: entry.time, found: entry.units, book: @book.stock_before(position) }
}

fn is_delivery_or_count(entry: Entry) -> Bool { entry.kind is :delivery | :count }
fn shows_goods(stock: Int?) -> Bool { stock is some(units) and units > 0 }

spec fn EpisodeBook.returns_until(self, position: Int) -> Int {
  if not (@during.first <= position <= @book.entries.size) { return 0 }
  @book.entries[@during.first..position].sum(e => if e.kind == :customer_return {
    e.units
  } else {
    0
  })
}

spec fn EpisodeBook.has_no_returns(self) -> Bool {
  every at in @during.first..@during.end { @book.entries[at].kind != :customer_return }
}

// The units that customers brought back during the episode, before this position. They weren't in
// the store when the shelf went empty.
fn EpisodeBook.returned_before(self, position: Size) -> Int {
  claim result >= 0 and result == @returns_until(position)
  claim if @has_no_returns() and position <= @during.end { result == 0 }

  @book.entries[@during.first..position].sum(entry => if entry.kind == :customer_return {
    entry.units
  } else {
    0
  })
}

// What's left of some units that were in the store before this position, without those returns.
fn EpisodeBook.without_returns(self, units: Int, position: Size) -> Int {
  units - @returned_before(position)
}

fn EpisodeBook.stock_without_returns(self, position: Size) -> Int? {
  @without_returns(try @book.stock_before(position), position)
}

// Whether the book had more than returns before this position.
fn EpisodeBook.has_goods_before(self, position: Size) -> Bool {
  @stock_without_returns(position) is some(units) and units > 0
}

// The book stock before a position, or 0 if that's nothing but returns. One that has more is taken
// as it is, since it may be the returns that were written off.
fn EpisodeBook.stock_unless_all_returns(self, position: Size) -> Int? {
  units = try @book.stock_before(position)
  if @has_goods_before(position) { units } else { min(units, 0) }
}

// Whether the entry is a count that found no more than this many units, apart from returns.
fn EpisodeBook.is_count_of_at_most(self, units: Int, at: Size) -> Bool {
  @book.entries[at].kind == :count and @without_returns(@book.entries[at].units, at) <= units
}

fn EpisodeBook.is_empty_count(self, at: Size) -> Bool { @is_count_of_at_most(0, at) }
fn EpisodeBook.is_remnant_count(self, at: Size) -> Bool { @is_count_of_at_most(@remnant, at) }

fn EpisodeBook.last_empty_count(self) -> Size? {
  claim if result is some(at) {
    @during.first <= at < @during.end and @book.entries[at].kind == :count
  }

  claim every at in @during.first..@during.end {
    if @book.entries[at].kind == :count and @book.entries[at].units == 0 {
      result is some(last) and at <= last
    }
  }

  for at in reverse @during.first..@during.end {
    if @is_empty_count(at) { return at }
  }

  none
}

// Whether returns supplied all that was sold from the episode's end to the next delivery or count.
fn EpisodeBook.sold_only_returns(self) -> Bool {
  var left = @returned_before(@during.end)
  for entry in @book.entries[@during.end..] {
    if left < 0 or is_delivery_or_count(entry) { break }
    if entry.kind != :write_off { left += entry.movement() }
  }

  left >= 0
}

fn EpisodeBook.empties_book(self, at: Size) -> Bool {
  @book.entries[at].kind == :write_off and @has_goods_before(at) and not @has_goods_before(at + 1)
}

spec fn EpisodeBook.starts_empty(self) -> Bool {
  @book.stock_before(@start) is some(units) and units <= @returns_until(@start)
}

// The same records, starting after the last write-off that emptied the book by `halfway`.
fn EpisodeBook.after_early_write_offs(self, halfway: Time) -> EpisodeBook {
  claim identical(result, EpisodeBook { ..self, start: result.start })
  claim result.start == @start or result.starts_empty()
  claim every at in @during.first..@during.end {
    if @has_no_returns() and is_emptied_at(at, @book) and @book.entries[at].time <= halfway {
      at < result.start and result.starts_empty()
    }
  }

  for at in reverse @during.first..@during.end {
    if @book.entries[at].time <= halfway and @empties_book(at) {
      return EpisodeBook { ..self, start: at + 1 }
    }
  }

  self
}

fn EpisodeBook.lowest_book(self) -> Int? {
  claim if @starts_empty() { result is some(units) and units <= 0 }

  end = @first(@start, is_delivery_or_count) else @during.end
  var lowest = try @stock_unless_all_returns(end)
  for at in @start..end {
    invariant at == @start or not @starts_empty() or lowest <= 0

    lowest = min(lowest, try @stock_unless_all_returns(at))
  }

  lowest
}

// The delivery that's judged to have come just before the sale that ended the episode, though it
// was booked later that day. The book keeps it at its booked time, and had to have no more than a
// remnant, apart from returns.
fn EpisodeBook.late_booking(self) -> Entry? {
  claim if result is not none {
    @span.to is some(to) and any at in @during.end..@book.entries.size {
      @book.entries[at].kind == :delivery
        and @book.entries[at].time.floor_div(86_400) == to.floor_div(86_400)
    }
  }

  day = day_of(try @span.to)
  if (try @stock_without_returns(@during.end)) > @remnant { return none }
  if @first(@during.first, entry => entry.kind == :delivery) is not none { return none }
  for entry in @book.entries[@during.end..] {
    if day_of(entry.time) != day { break }
    if entry.kind == :delivery { return entry }
  }

  none
}

// The units of such a delivery that had come before the entry at this position, and weren't booked.
fn EpisodeBook.unbooked_before(self, position: Size) -> Int {
  late = @late_booking() else return 0
  if position >= @during.end and @book.entries[position].time < late.time { late.units } else { 0 }
}

fn EpisodeBook.ending(self, is_stalled: fn(Wait) -> Bool) -> Ending {
  if @span.to is none { return :ongoing }

  // Returns don't count toward the cause, but they can end an episode. If they took the book over a
  // remnant, the sale needs no late booking to explain it.
  is_book_low = @book.stock_before(@during.end) is some(units) and units <= @remnant
  if is_book_low and @late_booking() is some(late) { return :delivery(late.time) }

  for kind in [Kind.delivery, :count, :customer_return] {
    at = @last(entry => entry.kind == kind) else continue
    time = @book.entries[at].time
    if is_stalled(Wait { since: time }) { continue }
    if kind == :delivery { return :delivery(time) }
    if kind == :customer_return { return :customer_return(time) }
    count = @count_at(at)
    is_correction = count.book is some(book) and book != count.found
    return if is_correction { :count_correction(time) } else { :count(time) }
  }

  :nothing_recorded
}

// How long a delivery's goods, or those of a later one, were there to be shelved.
fn EpisodeBook.wait_after(self, delivery: Size) -> Wait {
  claim result.since == @book.entries[delivery].time

  var gone = List<Span>(), held = 0, gone_since: Time? = none, is_counted = false
  for at in delivery..@during.end {
    entry = @book.entries[at]
    if entry.kind == :delivery {
      if held == 0 { is_counted = false }
      held += entry.units
      if gone_since.take() is some(from) { gone.push(Span { from, to: entry.time }) }
    } else if entry.kind == :count {
      is_counted = true
    } else if entry.kind == :write_off and held > 0 {
      // One of more than was delivered is partly of older stock, so the book says what it left.
      left = if entry.units > held {
        @stock_unless_all_returns(at + 1) else 0
      } else {
        held - entry.units
      }

      is_all_gone = at + 1 == @start or (is_counted and @empties_book(at))
      held = if is_all_gone { 0 } else { left.clamp(0, held) }
      if held == 0 { gone_since = entry.time }
    }
  }

  if gone_since is some(from) { gone.push(Span { from, to: @span.to }) }
  Wait { since: @book.entries[delivery].time, gone }
}

// The first delivery since any count of none, unless all that came was soon written off or sent
// away.
fn EpisodeBook.lasting_delivery(self, is_stalled: fn(Wait) -> Bool) -> Size? {
  delivery = try @first(@last_empty_count() else @during.first, entry => entry.kind == :delivery)
  wait = @wait_after(delivery)
  last = try @last(entry => entry.kind == :delivery)
  is_gone_at_end =
    wait.gone.any(span => span.from >= @book.entries[last].time and span.to == @span.to)
  if is_gone_at_end and not is_stalled(wait) { none } else { delivery }
}

// `delivery` is the position of the first since the goods were last known to be missing, and
// `leftover` is what the store still had of a counted remnant when that came.
data Verdict { cause: Cause, reason: Reason, delivery: Size? = none, leftover: Int = 0 }

// Goods that a count found were in the back room, unless they were a remnant, and no other count
// found more before the next delivery.
fn EpisodeBook.judge_counted_goods(self, count: Size) -> Verdict {
  delivery = @first(count, entry => entry.kind == :delivery)
  end = delivery else @during.end
  for at in count..end {
    if @book.entries[at].kind == :count and not @is_remnant_count(at) {
      return Verdict { cause: :back_room, reason: :counted(@count_at(at)) }
    }
  }

  left = @stock_without_returns(end) else panic("it has been counted")
  Verdict {
    cause: :out_of_stock,
    reason: :counted(@count_at(count)),
    delivery,
    leftover: max(left, 0),
  }
}

// A count of none settles the matter, unless the next one finds the goods after all.
fn EpisodeBook.judge_empty_count(self, last_empty: Size) -> Verdict {
  next = @first(last_empty + 1, is_delivery_or_count)
  if next is some(at) and @book.entries[at].kind == :count { return @judge_counted_goods(at) }

  for at in @start..=last_empty {
    if @is_empty_count(at) and @has_goods_before(at) {
      return Verdict { cause: :phantom_stock, reason: :counted(@count_at(at)), delivery: next }
    }
  }

  Verdict { cause: :out_of_stock, reason: :counted(@count_at(last_empty)), delivery: next }
}

// The position of the first count from this one on, even if it came after the episode's end.
fn EpisodeBook.next_count(self, from: Size) -> Size? {
  from + try @book.entries[from..].find_where(entry => entry.kind == :count)
}

// The position of the episode's last count before a delivery follows the one at this position.
fn EpisodeBook.last_recount(self, count: Size) -> Size {
  end = @first(count, entry => entry.kind == :delivery) else @during.end
  last = @book.entries[count..end].find_last_where(entry => entry.kind == :count)
  count + (last else panic("the first is a count"))
}

// How many of a delivery's units a later count found. It came to a store with nothing but returns
// and a `leftover`, so the count has to account first for them, and for all that has moved since.
fn EpisodeBook.found_of(self, delivery: Size, count: Size, leftover: Int) -> Int {
  moved = @book.entries[delivery + 1..count].sum(entry => entry.movement())
  @without_returns(@book.entries[count].units - moved, delivery) - leftover
}

// The next count, if it found most of a delivery missing. More than a remnant of it during the
// episode shows that it came all the same.
fn EpisodeBook.count_that_missed(self, delivery: Size, leftover: Int = 0) -> Count? {
  count = try @next_count(delivery)
  if count < @during.end {
    last = @last_recount(count)
    if not @is_remnant_count(last) and @found_of(delivery, last, leftover) > @remnant {
      return none
    }
  }

  is_mostly_found = 2 * @found_of(delivery, count, leftover) >= @book.entries[delivery].units
  if is_mostly_found { none } else { @count_at(count) }
}

// The book's `units`, which the count at this position confirmed, were in the back room unless they
// were a remnant. A count that came before any delivery shows by itself how many there were.
fn EpisodeBook.judge_confirmed_book(self, units: Int, at: Size, delivery: Size?) -> Verdict {
  is_during = at < @during.end
  if is_during and (@first(@start, is_delivery_or_count) == at or @is_remnant_count(at)) {
    return @judge_counted_goods(at)
  }

  counted = Reason.counted(@count_at(at))
  if units > @remnant { return Verdict { cause: :back_room, reason: counted } }
  Verdict {
    cause: :out_of_stock,
    reason: if is_during { counted } else { :book_had_remnant },
    delivery,
  }
}

// Judges an episode in which no count since `start` came up empty. The first rule that fits
// decides.
fn EpisodeBook.judge(self, ending: Ending, is_stalled: fn(Wait) -> Bool) -> Verdict {
  claim if @starts_empty() and @book.entries[@start..@during.end].all(e => e.kind != :count) {
    result.cause == :out_of_stock or (result.cause == :unrecorded_stock and @late_booking() is none)
  }

  claim if result.delivery is some(at) {
    @during.first <= at < @during.end and @book.entries[at].kind == :delivery
  }

  book = @lowest_book()
  delivery = @lasting_delivery(is_stalled)
  resumed_unaided = delivery is none
    and @late_booking() is none
    and ending is not :ongoing
    and not @sold_only_returns()

  // Goods that were counted before any delivery were in the store while the shelf was empty,
  // however short of the book they were, unless only a remnant was left when it came.
  if @first(@start, is_delivery_or_count) is some(at) and @book.entries[at].kind == :count {
    (verdict, last) = (@judge_counted_goods(at), @last_recount(at))
    is_overruled = @is_remnant_count(last) and @closing_remnant() != last
    if resumed_unaided
        or not shows_goods(book)
        or (verdict.cause == :back_room and not is_overruled) {
      // A delivery from before `start` may have waited too.
      return Verdict { ..verdict, delivery: delivery else verdict.delivery }
    }
  }

  is_book_empty = book is some(units) and units <= 0
  if resumed_unaided {
    cause: Cause = if is_book_empty { :unrecorded_stock } else { :back_room }
    return Verdict { cause, reason: :resumed_without_delivery }
  }

  if is_book_empty {
    return Verdict { cause: :out_of_stock, reason: :book_was_empty, delivery }
  }

  // An error in the book stays until the next count, which so shows whether the goods existed.
  if book is some(units)
      and @next_count(@start) is some(at)
      and @book.stock_before(at) is some(expected) {
    count = @count_at(at)
    if 2 * (expected + @unbooked_before(at) - count.found) > units {
      return Verdict { cause: :phantom_stock, reason: :counted(count), delivery }
    }

    return @judge_confirmed_book(units, at, delivery)
  }

  if delivery is some(at) and is_stalled(@wait_after(at)) {
    if @count_that_missed(at) is some(count) {
      return Verdict { cause: :out_of_stock, reason: :counted(count), delivery }
    }

    return Verdict { cause: :back_room, reason: :delivery_did_not_help }
  }

  if ending is :ongoing { return Verdict { cause: :unexplained, reason: :no_record } }
  Verdict {
    cause: if book is none { :out_of_stock } else { :phantom_stock },
    reason: :resumed_on_arrival,
  }
}

// The count that found a remnant or less, if the episode has no delivery or count after it.
fn EpisodeBook.closing_remnant(self) -> Size? {
  claim if @during == entries_during(@span, @book) and was_counted_low(@span, @book, @remnant) {
    result is not none
  }

  at = try @last(is_delivery_or_count)
  if @is_remnant_count(at) and @late_booking() is none { at } else { none }
}

// The write-off that emptied the book before any delivery or count, if it came after `halfway`.
fn EpisodeBook.late_write_off(self, halfway: Time) -> Size? {
  for at in @start..@during.end {
    entry = @book.entries[at]
    if is_delivery_or_count(entry) or not @has_goods_before(at) { break }
    if entry.time > halfway and not @has_goods_before(at + 1) { return at }
  }

  none
}

spec fn EpisodeBook.has_delivery(self, from: Size, time: Time) -> Bool {
  any at in from..@during.end {
    @book.entries[at].kind == :delivery and @book.entries[at].time == time
  }
}

// The wait of the goods that sat in the back room, among the deliveries from this position on.
fn EpisodeBook.unshelved(self, from: Size, leftover: Int, is_stalled: fn(Wait) -> Bool) -> Wait? {
  claim if result is some(wait) { @has_delivery(from, wait.since) }

  var earliest: Wait? = none
  for at in from..@during.end {
    if @book.entries[at].kind != :delivery { continue }
    wait = @wait_after(at)
    if not is_stalled(wait) { break }
    if @count_that_missed(at, leftover) is not none { continue }

    // A delivery that soon went again is named only if none waited long by itself.
    first_gone = wait.gone.first_items(1).map(span => Span { ..span, to: @span.to })
    if is_stalled(Wait { ..wait, gone: first_gone }) { return wait }
    earliest = earliest else wait
  }

  earliest
}

// Whether a count in the span found none of the product, and nothing was delivered or counted after
// it.
pub spec fn was_counted_missing(span: Span, book: Book) -> Bool {
  any at, entry in book.entries {
    span.has(entry.time)
      and entry.kind == :count
      and entry.units == 0
      and every later in book.entries[at + 1..] {
        later.kind is not :delivery | :count or (span.to is some(to) and later.time > to)
      }
  }
}

// Whether a count in the span found a remnant or less, and neither a count in the span nor a
// delivery by the end of its last day came after it.
pub spec fn was_counted_low(span: Span, book: Book, remnant: Int) -> Bool {
  any at, entry in book.entries {
    span.has(entry.time)
      and entry.kind == :count
      and entry.units <= remnant
      and every later in book.entries[at + 1..] {
        match later.kind {
          :count => not span.has(later.time)
          :delivery => span.to is some(to) and later.time.floor_div(86_400) > to.floor_div(86_400)
          else => true
        }
      }
  }
}

spec fn is_emptied_at(at: Int, book: Book) -> Bool {
  0 <= at < book.entries.size
    and book.entries[at].kind == :write_off
    and (book.stock_before(at), book.stock_before(at + 1)) is (some(before), some(after))
    and after <= 0 < before
}

// Whether a write-off in the span emptied the book by this time, with no count in the span after it
// and no return in the span at all.
pub spec fn was_written_off(span: Span, book: Book, time: Time) -> Bool {
  (every entry in book.entries {
    entry.kind != :customer_return or not span.reaches(entry.time)
  })
    and any at, entry in book.entries {
      span.has(entry.time)
        and entry.time <= time
        and is_emptied_at(at, book)
        and every later in book.entries[at + 1..] {
          later.kind != :count or not span.reaches(later.time)
        }
    }
}

// Whether staff would go looking for goods in the store.
pub spec fn Diagnosis.starts_a_search(self) -> Bool {
  @cause is :back_room | :unrecorded_stock or @unshelved is not none
}

// `remnant` is the most units that make one. Half of the span's baskets had passed at `halfway`.
// `is_stalled` says whether a wait was improbably long for a stocked shelf.
pub fn diagnose(
  span: Span,
  book: Book,
  remnant: Size,
  halfway: Time,
  is_stalled: pure fn(Wait) -> Bool,
) -> Diagnosis {
  // Nobody is sent to the back room for goods that aren't there.
  claim if was_counted_missing(span, book) {
    result.cause is :out_of_stock | :phantom_stock and result.unshelved is none
  }

  // Nor for a remnant.
  claim if was_counted_low(span, book, remnant) { not result.starts_a_search() }

  // Nor for goods that were written off before half of the baskets.
  claim if was_written_off(span, book, halfway) { result.cause != :back_room }

  // Only a delivery during the episode can have waited in the back room.
  claim if result.unshelved is some(wait) {
    result.cause.is_missing
      and span.reaches(wait.since)
      and book.entries.any(entry => entry.kind == :delivery and entry.time == wait.since)
  }

  during = entries_during(span, book)
  records =
    EpisodeBook { book, span, during, start: during.first, remnant }.after_early_write_offs(halfway)
  prove if was_written_off(span, book, halfway) {
    records.starts_empty() and book.entries[records.start..during.end].all(e => e.kind != :count)
  }

  ending = records.ending(is_stalled)
  var verdict = if records.last_empty_count() is some(at) and at >= records.start {
    records.judge_empty_count(at)
  } else {
    records.judge(ending, is_stalled)
  }

  // Whatever came before such a count, there's nothing left to fetch.
  if records.closing_remnant() is some(at) {
    verdict = if verdict.cause is :back_room | :unrecorded_stock {
      Verdict { cause: :out_of_stock, reason: :counted(records.count_at(at)) }
    } else {
      Verdict { ..verdict, delivery: none }
    }
  }

  // Goods that the book had for most of the silence weren't out of stock.
  var stock = records.lowest_book()
  if verdict.cause == :out_of_stock and records.late_write_off(halfway) is some(at) {
    stock = book.stock_before(at)
    verdict = Verdict {
      ..verdict,
      cause: :phantom_stock,
      reason: :written_off(book.entries[at].time),
    }
  }

  Diagnosis {
    cause: verdict.cause,
    reason: verdict.reason,
    reason_book: stock,
    ending,
    book: stock,
    unshelved: if verdict.cause.is_missing and verdict.delivery is some(at) {
      records.unshelved(at, verdict.leftover, is_stalled)
    } else {
      none
    },
  }
}

// An episode that no sale ended is over once its product has left the range. Its cause stays.
pub fn Diagnosis.ended_by_leaving(self, left_at: Time?) -> Diagnosis {
  claim result == Diagnosis { ..self, ending: result.ending }

  if @ending is :ongoing and left_at is some(time) {
    Diagnosis { ..self, ending: :left_range(time) }
  } else {
    self
  }
}

// Whether the goods are taken to have been in the store only because sales began again.
pub fn Diagnosis.rests_on_resumed_sales(self) -> Bool {
  @cause is :back_room | :unrecorded_stock and @reason is :resumed_without_delivery
}

// Whether no more than a remnant sold between two episodes, with no delivery or count. A slip
// that was taken off at the time of a sale didn't sell.
pub fn are_split_by_strays(first: Span, second: Span, book: Book, remnant: Size) -> Bool {
  end = book.position_at(second.from)
  if book.entries[entries_during(first, book).end..end].any(is_delivery_or_count) { return false }

  resumed = first.to else panic("another episode follows it")
  var sold = 0
  for moment in book.entries[book.position_at(resumed - 1)..end].chunks_by(entry => entry.time) {
    at_till = moment.filter(entry => entry.kind is :sale | :customer_return)
    sold += max(-at_till.sum(entry => entry.movement()), 0)
    if sold > remnant { return false }
  }

  true
}
