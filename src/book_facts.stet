// What the claims about causes say of a book. These share no code with the rules that they check.
import ./book { Book }
import ./traffic { Span }
import ./wall_time { Time }

// Whether a count in the span found none of the product, and nothing was delivered or counted after
// it.
pub spec fn was_counted_missing(span: Span, book: Book) -> Bool {
  any at, entry in book.entries {
    span.has(entry.time)
      and entry.kind == :count
      and entry.units == 0
      and every later in book.entries[at + 1..] {
        later.kind is not :delivery | :count or (span.to is some(to) and later.time > to)
      }
  }
}

// Whether a count in the span found a remnant or less, and neither a count in the span nor a
// delivery by the end of its last day came after it.
pub spec fn was_counted_low(span: Span, book: Book, remnant: Int) -> Bool {
  any at, entry in book.entries {
    span.has(entry.time)
      and entry.kind == :count
      and entry.units <= remnant
      and every later in book.entries[at + 1..] {
        match later.kind {
          :count => not span.has(later.time)
          :delivery => span.to is some(to) and later.time.floor_div(86_400) > to.floor_div(86_400)
          else => true
        }
      }
  }
}

pub spec fn is_emptied_at(at: Int, book: Book) -> Bool {
  0 <= at < book.entries.size
    and book.entries[at].kind == :write_off
    and (book.stock_before(at), book.stock_before(at + 1)) is (some(before), some(after))
    and after <= 0 < before
}

// Whether a write-off in the span emptied the book by this time, with no count in the span after it
// and no return in the span at all.
pub spec fn was_written_off(span: Span, book: Book, time: Time) -> Bool {
  (every entry in book.entries {
    entry.kind != :customer_return or not span.reaches(entry.time)
  })
    and any at, entry in book.entries {
      span.has(entry.time)
        and entry.time <= time
        and is_emptied_at(at, book)
        and every later in book.entries[at + 1..] {
          later.kind != :count or not span.reaches(later.time)
        }
    }
}
