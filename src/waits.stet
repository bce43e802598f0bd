// How long an episode's deliveries were in the store without bringing sales back.
import ./episode_book { Count, EpisodeBook }
import ./traffic { Span }
import ./wall_time { Time }

// The rest of an episode after a time, apart from the spans in which its goods were `gone`.
pub data Wait { since: Time, gone: List<Span> = [] }

// How long a delivery's goods, or those of a later one, were there to be shelved.
pub fn wait_after(episode: EpisodeBook, delivery: Size) -> Wait {
  claim result.since == episode.book.entries[delivery].time

  var gone = List<Span>(), held = 0, gone_since: Time? = none, is_counted = false
  for at in delivery..episode.during.end {
    entry = episode.book.entries[at]
    if entry.kind == :delivery {
      if held == 0 { is_counted = false }
      held += entry.units
      if gone_since.take() is some(from) { gone.push(Span { from, to: entry.time }) }
    } else if entry.kind == :count {
      is_counted = true
    } else if entry.kind == :write_off and held > 0 {
      // One of more than was delivered is partly of older stock, so the book says what it left.
      left = if entry.units > held {
        episode.stock_unless_all_returns(at + 1) else 0
      } else {
        held - entry.units
      }

      // After an early write-off, or one that empties a book that was just counted, nothing is left
      // of the delivery, however much of it was booked.
      is_all_gone = episode.early_write_off == at or (is_counted and episode.empties_book(at))
      held = if is_all_gone { 0 } else { left.clamp(0, held) }
      if held == 0 { gone_since = entry.time }
    }
  }

  if gone_since is some(from) { gone.push(Span { from, to: episode.span.to }) }
  Wait { since: episode.book.entries[delivery].time, gone }
}

// Whether goods were delivered, and weren't all soon written off or sent away.
pub fn has_lasting_delivery(episode: EpisodeBook, is_stalled: fn(Wait) -> Bool) -> Bool {
  wait = wait_after(episode, episode.first_delivery() else return false)
  last = episode.last(entry => entry.kind == :delivery) else panic("it has a first")
  is_gone_at_end = wait.gone.any(
    span => span.from >= episode.book.entries[last].time and span.to == episode.span.to
  )
  not is_gone_at_end or is_stalled(wait)
}

// How many of a delivery's units a later count found. It came to a store with nothing but returns
// and a `leftover`, so the count has to account first for them, and for all that has moved since.
fn found_of(episode: EpisodeBook, delivery: Size, count: Size, leftover: Int) -> Int {
  moved = episode.book.entries[delivery + 1..count].sum(entry => entry.movement())
  episode.without_returns(episode.book.entries[count].units - moved, delivery) - leftover
}

// The next count, if it found most of a delivery missing. More than a remnant of it during the
// episode shows that it came all the same.
pub fn count_that_missed(episode: EpisodeBook, delivery: Size, leftover: Int = 0) -> Count? {
  count = try episode.next_count(delivery)
  if count < episode.during.end {
    last = episode.last_recount(count)
    if not episode.is_remnant_count(last)
        and found_of(episode, delivery, last, leftover) > episode.remnant {
      return none
    }
  }

  is_mostly_found =
    2 * found_of(episode, delivery, count, leftover) >= episode.book.entries[delivery].units
  if is_mostly_found { none } else { episode.count_at(count) }
}

spec fn has_delivery(episode: EpisodeBook, from: Size, time: Time) -> Bool {
  any at in from..episode.during.end {
    episode.book.entries[at].kind == :delivery and episode.book.entries[at].time == time
  }
}

// The deliveries that may have waited are those from position `from` on. `leftover` is what the
// store still had of a counted remnant when the first of them came.
pub data Restock { from: Size = 0, leftover: Int = 0 }

// The wait of the goods that sat in the back room, if any did. None are left to fetch from before a
// count of none, or a closing remnant.
pub fn unshelved(episode: EpisodeBook, restock: Restock, is_stalled: fn(Wait) -> Bool) -> Wait? {
  claim if result is some(wait) {
    episode.closing_remnant() is none
      and has_delivery(episode, episode.last_empty_count else episode.during.first, wait.since)
  }

  if episode.closing_remnant() is not none { return none }
  var earliest: Wait? = none
  for at in max(restock.from, try episode.first_delivery())..episode.during.end {
    if episode.book.entries[at].kind != :delivery { continue }
    wait = wait_after(episode, at)
    if not is_stalled(wait) { break }
    if count_that_missed(episode, at, restock.leftover) is not none { continue }

    // A delivery that soon went again is named only if none waited long by itself.
    first_gone = wait.gone.first_items(1).map(span => Span { ..span, to: episode.span.to })
    if is_stalled(Wait { ..wait, gone: first_gone }) { return wait }
    earliest = earliest else wait
  }

  earliest
}
