// A product's book stock: what the retailer's system believes is in the store.
import ./wall_time { Time }

// What one row of a file may have. An entry may add up several.
pub type Units = Int where 0 <= it < 1 << 31

// Entries with the same time take effect in this order. So a delivery comes before the sale that it
// made possible, and a count includes everything else that has its time.
pub type Kind = delivery | customer_return | sale | write_off | count

pub data Entry { time: Time, kind: Kind, units: Size }

// How many units the entry adds to the stock. A count isn't a movement.
pub fn Entry.movement(self) -> Int {
  match @kind {
    :delivery | :customer_return => @units
    :sale | :write_off => -@units
    :count => 0
  }
}

fn Entry.rank(self) -> Int { @time * 8 + Int(@kind) }

// Whether `stock` is the last count in `entries` plus the movements after it. Without a count, the
// stock isn't known.
spec fn is_stock_after(stock: Int?, entries: [Entry]) -> Bool {
  last_count = entries.find_last_where(entry => entry.kind == :count) else return stock is none
  since = entries[last_count + 1..]
  gained = since.sum(e => if e.kind is :delivery | :customer_return { e.units } else { 0 })
  gone = since.sum(e => if e.kind is :sale | :write_off { e.units } else { 0 })
  stock is some(units) and units == entries[last_count].units + gained - gone
}

// The order of the entries that have one time, as NOTES.md gives it.
spec fn turn_of(kind: Kind) -> Int {
  match kind {
    :delivery => 1
    :customer_return => 2
    :sale => 3
    :write_off => 4
    :count => 5
  }
}

spec fn comes_before(a: Entry, b: Entry) -> Bool {
  a.time < b.time or (a.time == b.time and turn_of(a.kind) < turn_of(b.kind))
}

// `levels[n]` is the stock after the first n entries.
pub type Book { pub readonly entries: List<Entry>, levels: List<Int?> }
  claim @entries.sorted((a, b) => a.rank() < b.rank())
  claim @entries.sorted((a, b) => comes_before(a, b))
  claim @levels.size == @entries.size + 1
  claim every n in 0..@levels.size { is_stock_after(@levels[n], @entries[..n]) }

pub fn Book.new(take entries: List<Entry>) -> Book {
  claim is_permutation(result.entries, old entries)

  entries.sort_by_int(entry => entry.rank())
  var levels: List<Int?> = [none]
  for at, entry in entries { levels.push(stock_after(levels[at], entry)) }

  Book { entries, levels }
}

fn stock_after(before: Int?, entry: Entry) -> Int? {
  if entry.kind == :count { entry.units } else { (try before) + entry.movement() }
}

// The book stock before the entry at `position`, or after all of them if that's their number.
pub fn Book.stock_before(self, position: Size) -> Int? {
  require position <= @entries.size
  claim is_stock_after(result, @entries[..position])

  @levels[position]
}

// How many entries have taken effect by this time.
pub fn Book.position_at(self, time: Time) -> Size {
  claim result <= @entries.size
  claim every at, entry in @entries { (at < result) == (entry.time <= time) }

  @entries.partition_point(entry => entry.time <= time)
}

// Whether `stock` is the last count up to a time, plus the movements since. Without a time, it goes
// by all of the entries.
pub spec fn Book.has_stock(self, stock: Int?, time: Time?) -> Bool {
  is_stock_after(stock, @entries.filter(entry => time is none or entry.time <= (time else 0)))
}

pub fn Book.stock_at(self, time: Time) -> Int? {
  claim is_stock_after(result, @entries[..@position_at(time)])
  claim @has_stock(result, time)
  claim if time == wall_time.latest { @has_stock(result, none) }

  proof come_first(@entries, time, @position_at(time))
  @stock_before(@position_at(time))
}

proof fn come_first(entries: [Entry], time: Time, count: Int) {
  require 0 <= count <= entries.size
  require every at, entry in entries { (at < count) == (entry.time <= time) }
  claim entries.filter(entry => entry.time <= time) == entries[..count]

  if entries.size > 0 {
    come_first(entries[..entries.size - 1], time, min(count, entries.size - 1))
  }
}
