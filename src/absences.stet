// Finds when the records show none of a product's goods in the store.
import ./book { Book, Entry }
import ./traffic { Span }
import ./wall_time { Time, day_of }

// The time from one of the book's entries to the next, with no goods in the store. It's
// `is_doubtful` if only a count of none at one end shows that, since the records don't say when
// those goods went or came.
pub data Absence { span: Span, ends_at_sale: Bool = false, is_doubtful: Bool }

// Returns the absences in order of time.
pub fn find(booked: Book) -> List<Absence> {
  book = without_late_write_offs(booked)
  deliveries = book.entries.filter(entry => entry.kind == :delivery).map(entry => entry.time)
  var found = List<Absence>(), first: Size = 0
  while first < book.entries.size {
    pause = pause_from(first, book)
    for at in first..pause.end {
      if absence_after(at, pause.sale_without_restock(at), book, deliveries) is some(absence) {
        found.push(absence)
      }
    }

    first = pause.end
  }

  found
}

// What the entry at this position leaves until the next. `sale` is the time of the next sale, if
// the book isn't above zero before that.
fn absence_after(at: Size, sale: Time?, book: Book, deliveries: [Time]) -> Absence? {
  (entry, next) = (book.entries[at], book.entries.get(at + 1))
  span = Span { from: entry.time, to: next?.time }

  // A book that's below zero is wrong by some amount, so it shows no goods only once the sales have
  // stopped until it's above zero again.
  if book.stock_before(at + 1) is some(units) and (units == 0 or (units < 0 and sale is none)) {
    is_doubtful = entry.kind == :count and sale is some(time) and is_unbooked(time, deliveries)
    return Absence { span, ends_at_sale: next?.kind == :sale, is_doubtful }
  }

  if is_count_of_none(try next) { Absence { span, is_doubtful: true } } else { none }
}

// The entries up to the next `sale`, which is at position `end`. The book is above zero after none
// of those from position `unstocked` on.
data Pause { unstocked: Size, end: Size, sale: Time? }

fn pause_from(first: Size, book: Book) -> Pause {
  var unstocked = first
  for at in first..book.entries.size {
    entry = book.entries[at]
    if at > first and entry.kind == :sale { return Pause { unstocked, end: at, sale: entry.time } }
    if book.stock_before(at + 1) is some(units) and units > 0 { unstocked = at + 1 }
  }

  Pause { unstocked, end: book.entries.size, sale: none }
}

fn Pause.sale_without_restock(self, at: Size) -> Time? {
  if at >= @unstocked { @sale } else { none }
}

// Whether no delivery follows a sale on its date, as one that was booked late would.
fn is_unbooked(sale: Time, deliveries: [Time]) -> Bool {
  next = deliveries.get(deliveries.partition_point(time => time <= sale)) else return true
  day_of(next) != day_of(sale)
}

fn is_count_of_none(entry: Entry) -> Bool { entry.kind == :count and entry.units == 0 }

// A write-off straight after a count of none is of goods that the count has already taken off.
fn without_late_write_offs(book: Book) -> Book {
  var entries = List<Entry>()
  for entry in book.entries {
    is_late = entry.kind == :write_off and entries.last() is some(last) and is_count_of_none(last)
    if not is_late { entries.push(entry) }
  }

  Book(entries)
}
