// Works out why a shelf was empty, from the deliveries and counts around the episode.
// `Inquiry.judge` lists the rules.
import ./book { Book, Kind }
import ./book_facts { was_counted_low, was_counted_missing, was_written_off }
import ./episode_book { Count, EpisodeBook, entries_during, is_delivery_or_count }
import ./traffic { Span }
import ./waits { Restock, Wait, count_that_missed, has_lasting_delivery, unshelved, wait_after }
import ./wall_time { Time }

pub table Cause    | title: Str         | is_missing: Bool {
  out_of_stock     | "out of stock"     | true
  phantom_stock    | "phantom stock"    | true
  back_room        | "back room"        | false
  unrecorded_stock | "unrecorded stock" | false
  unexplained      | "unexplained"      | false
}

// The record that decided the cause.
pub type Reason =
  | counted(Count)
  | book_was_empty
  | book_had_remnant
  | written_off(Time)
  | resumed_without_delivery
  | resumed_on_arrival
  | delivery_did_not_help
  | no_record

// The record that came just before sales began again, or the delisting that kept them from it.
pub type Ending =
  | delivery(Time)
  | count_correction(Time)
  | count(Time)
  | customer_return(Time)
  | nothing_recorded
  | left_range(Time)
  | ongoing

// `book` is the lowest book stock before any delivery or count, or before a write-off that's the
// reason. It starts afresh if write-offs emptied it early. `reason_book` is that of the episode
// that the reason came from, which may be a later one. If goods were missing at first, `unshelved`
// is the wait of a delivery that then didn't reach the shelf.
pub data Diagnosis {
  cause: Cause,
  reason: Reason,
  reason_book: Int?,
  ending: Ending,
  book: Int?,
  unshelved: Wait?,
}

// Whether staff would go looking for goods in the store.
pub spec fn Diagnosis.starts_a_search(self) -> Bool {
  @cause is :back_room | :unrecorded_stock or @unshelved is not none
}

// `remnant` is the most units that make one. Half of the span's baskets had passed at `halfway`.
// `is_stalled` says whether a wait was improbably long for a stocked shelf.
pub fn diagnose(
  span: Span,
  book: Book,
  remnant: Size,
  halfway: Time,
  is_stalled: pure fn(Wait) -> Bool,
) -> Diagnosis {
  // Nobody is sent to the back room for goods that aren't there.
  claim if was_counted_missing(span, book) {
    result.cause is :out_of_stock | :phantom_stock and result.unshelved is none
  }

  // Nor for a remnant.
  claim if was_counted_low(span, book, remnant) { not result.starts_a_search() }

  // Nor for goods that were written off before half of the baskets.
  claim if was_written_off(span, book, halfway) { result.cause != :back_room }

  // Only a delivery during the episode can have waited in the back room.
  claim if result.unshelved is some(wait) {
    result.cause.is_missing
      and span.reaches(wait.since)
      and book.entries.any(entry => entry.kind == :delivery and entry.time == wait.since)
  }

  episode = EpisodeBook(span, book, remnant, halfway)
  verdict = Inquiry(episode, is_stalled).judge(is_stalled)
  Diagnosis {
    cause: verdict.cause,
    reason: verdict.reason,
    reason_book: verdict.book,
    ending: ending_of(episode, is_stalled),
    book: verdict.book,
    unshelved: if verdict.cause.is_missing {
      unshelved(episode, verdict.restock, is_stalled)
    } else {
      none
    },
  }
}

// What the rules for causes go by. They read the episode's entries from position `start`, which is
// after any early write-off, since nothing before that explains the empty shelf. `book` is the
// lowest book stock from there until a delivery or count.
data Inquiry { episode: EpisodeBook, start: Size, book: Int?, resumed_unaided: Bool }
  where episode.during.first <= start <= episode.during.end

fn Inquiry.new(episode: EpisodeBook, is_stalled: fn(Wait) -> Bool) -> Inquiry {
  start = if episode.early_write_off is some(at) { at + 1 } else { episode.during.first }
  Inquiry {
    episode,
    start,
    book: episode.lowest_stock(start),
    resumed_unaided: has_resumed_unaided(episode, is_stalled),
  }
}

// Whether sales began again with nothing to supply them: no lasting delivery, no late booking, and
// too few returns.
fn has_resumed_unaided(episode: EpisodeBook, is_stalled: fn(Wait) -> Bool) -> Bool {
  claim if result { episode.late_booking() is none }

  episode.span.to is not none
    and episode.late_booking() is none
    and not episode.sold_only_returns()
    and not has_lasting_delivery(episode, is_stalled)
}

// `book` is the book stock to report.
data Verdict { cause: Cause, reason: Reason, book: Int?, restock: Restock = Restock {} }

// Whether the book is empty where the rules start, and the episode has no count from there on.
spec fn Inquiry.is_empty_and_uncounted(self) -> Bool {
  @is_book_empty()
    and @episode.is_empty_at(@start)
    and (@episode.last_empty_count is none or (@episode.last_empty_count else 0) < @start)
    and every at in @start..@episode.during.end { @episode.book.entries[at].kind != :count }
}

// The first rule that fits decides, so each may assume that none before it did.
fn Inquiry.judge(self, is_stalled: fn(Wait) -> Bool) -> Verdict {
  claim if @is_empty_and_uncounted() {
    result.cause == :out_of_stock or (result.cause == :unrecorded_stock and @resumed_unaided)
  }

  @by_count_of_none()
    else @by_short_count()
    else @by_counted_goods()
    else @by_resumed_sales()
    else @by_empty_book()
    else @by_later_count()
    else @by_stalled_delivery(is_stalled)
    else @by_how_it_ended()
}

// 1. A count of none settles the matter, unless the next one finds the goods after all.
fn Inquiry.by_count_of_none(self) -> Verdict? {
  last = try @episode.last_empty_count
  if last < @start { return none }
  if @episode.count_before_delivery(last + 1) is some(recount) { return @as_counted(recount) }
  for at in @start..=last {
    if @episode.is_empty_count(at) and @episode.has_goods_before(at) {
      return @never_there(@counted(at))
    }
  }

  @ran_out(@counted(last))
}

// 2. A count before any delivery found most of the book's goods gone. That explains the empty
//    shelf if the counts came down to a remnant, and sales didn't begin again by themselves.
fn Inquiry.by_short_count(self) -> Verdict? {
  count = try @episode.count_before_delivery(@start)
  is_cause = @is_far_short(count) and @episode.comes_to_remnant(count) and not @resumed_unaided
  if is_cause { @never_there(@counted(count)) } else { none }
}

// 3. Any other count before a delivery shows by itself what the store had, whatever the book said.
fn Inquiry.by_counted_goods(self) -> Verdict? {
  @as_counted(try @episode.count_before_delivery(@start))
}

// 4. Sales that began again with no delivery were of goods that the store had all along.
fn Inquiry.by_resumed_sales(self) -> Verdict? {
  if not @resumed_unaided { return none }
  @in_store(
    if @is_book_empty() { :unrecorded_stock } else { :back_room },
    :resumed_without_delivery,
  )
}

// 5. An empty book is believed.
fn Inquiry.by_empty_book(self) -> Verdict? {
  if @is_book_empty() { @ran_out(:book_was_empty) } else { none }
}

// 6. An error in the book stays until the next count. So even one that came after a delivery, or
//    after the episode, shows whether the book's goods existed.
fn Inquiry.by_later_count(self) -> Verdict? {
  (units, count) = (try @book, try @episode.next_count(@start))
  is_during = count < @episode.during.end
  if @is_far_short(count) {
    @never_there(@counted(count))
  } else if is_during and @episode.is_remnant_count(count) {
    // What was delivered before it has gone, so only a later delivery can have waited.
    @as_counted(count, deliveries_from: count)
  } else if units > @episode.remnant {
    @in_store(:back_room, @counted(count))
  } else {
    @ran_out(if is_during { @counted(count) } else { :book_had_remnant })
  }
}

// 7. A delivery that didn't bring sales back was left in the back room, unless it never came.
fn Inquiry.by_stalled_delivery(self, is_stalled: fn(Wait) -> Bool) -> Verdict? {
  delivery = try @episode.first_delivery()
  if not is_stalled(wait_after(@episode, delivery)) { return none }
  if count_that_missed(@episode, delivery) is some(count) { return @ran_out(:counted(count)) }
  @in_store(:back_room, :delivery_did_not_help)
}

// 8. If it has ended, nothing sold until more arrived, so any goods on the book weren't there.
fn Inquiry.by_how_it_ended(self) -> Verdict {
  if @episode.span.to is none {
    Verdict { cause: :unexplained, reason: :no_record, book: @book }
  } else if @book is none {
    @ran_out(:resumed_on_arrival)
  } else {
    @never_there(:resumed_on_arrival)
  }
}

// The verdict on goods that were in the store. Nobody is sent for them if the episode's last count
// found only a remnant, whatever came before it.
fn Inquiry.in_store(self, cause: Cause, reason: Reason) -> Verdict {
  at = @episode.closing_remnant() else return Verdict { cause, reason, book: @book }
  @ran_out(@counted(at))
}

// The verdict on goods that ran out. They weren't out of stock if the book had them for most of the
// silence, until a late write-off.
fn Inquiry.ran_out(self, reason: Reason, restock: Restock = Restock {}) -> Verdict {
  at = @episode.late_write_off(@start)
    else return Verdict { cause: :out_of_stock, reason, book: @book, restock }
  Verdict {
    cause: :phantom_stock,
    reason: :written_off(@episode.book.entries[at].time),
    book: @episode.book.stock_before(at),
    restock,
  }
}

// The verdict on goods that only the book had.
fn Inquiry.never_there(self, reason: Reason) -> Verdict {
  Verdict { cause: :phantom_stock, reason, book: @book }
}

// The verdict on goods that a count found. They were in the back room, unless they were a remnant,
// and no recount found more before the next delivery.
fn Inquiry.as_counted(self, count: Size, deliveries_from: Size = 0) -> Verdict {
  if @episode.ample_count(count) is some(at) { return @in_store(:back_room, @counted(at)) }
  left =
    @episode.stock_without_returns(@episode.until_delivery(count)) else panic("it has been counted")
  @ran_out(@counted(count), Restock { from: deliveries_from, leftover: max(left, 0) })
}

fn Inquiry.counted(self, at: Size) -> Reason { :counted(@episode.count_at(at)) }
fn Inquiry.is_book_empty(self) -> Bool { @book is some(units) and units <= 0 }

// Whether the book had goods, and the count at this position is short by more than half of them.
fn Inquiry.is_far_short(self, at: Size) -> Bool {
  count = @episode.count_at(at)
  (some(units), some(expected)) = (@book, count.book) else return false
  0 < units < 2 * (expected + @episode.unbooked_before(at) - count.found)
}

fn ending_of(episode: EpisodeBook, is_stalled: fn(Wait) -> Bool) -> Ending {
  if episode.span.to is none { return :ongoing }

  // Returns don't count toward the cause, but they can end an episode. If they took the book over a
  // remnant, the sale needs no late booking to explain it.
  is_book_low =
    episode.book.stock_before(episode.during.end) is some(units) and units <= episode.remnant
  if is_book_low and episode.late_booking() is some(late) { return :delivery(late.time) }

  for kind in [Kind.delivery, :count, :customer_return] {
    at = episode.last(entry => entry.kind == kind) else continue
    time = episode.book.entries[at].time
    if is_stalled(Wait { since: time }) { continue }
    if kind == :delivery { return :delivery(time) }
    if kind == :customer_return { return :customer_return(time) }
    count = episode.count_at(at)
    is_correction = count.book is some(book) and book != count.found
    return if is_correction { :count_correction(time) } else { :count(time) }
  }

  :nothing_recorded
}

// An episode that no sale ended is over once its product has left the range. Its cause stays.
pub fn Diagnosis.ended_by_leaving(self, left_at: Time?) -> Diagnosis {
  claim result == Diagnosis { ..self, ending: result.ending }

  if @ending is :ongoing and left_at is some(time) {
    Diagnosis { ..self, ending: :left_range(time) }
  } else {
    self
  }
}

// Whether the goods are taken to have been in the store only because sales began again.
pub fn Diagnosis.rests_on_resumed_sales(self) -> Bool {
  @cause is :back_room | :unrecorded_stock and @reason is :resumed_without_delivery
}

// Whether no more than a remnant sold between two episodes, with no delivery or count. A slip
// that was taken off at the time of a sale didn't sell.
pub fn are_split_by_strays(first: Span, second: Span, book: Book, remnant: Size) -> Bool {
  end = book.position_at(second.from)
  if book.entries[entries_during(first, book).end..end].any(is_delivery_or_count) { return false }

  resumed = first.to else panic("another episode follows it")
  var sold = 0
  for moment in book.entries[book.position_at(resumed - 1)..end].chunks_by(entry => entry.time) {
    at_till = moment.filter(entry => entry.kind is :sale | :customer_return)
    sold += max(-at_till.sum(entry => entry.movement()), 0)
    if sold > remnant { return false }
  }

  true
}
