import ./book { Entry, Units }

// The last sale is at time 100, and leaves `stock` in the book. If the episode is over, the next is
// at 200. A wait has stalled if it's longer than 10. Up to two units are a remnant.
fn diagnosis(stock: Units?, records: [(Time, Kind, Units)], is_over: Bool = true) -> Diagnosis {
  var entries = records.map(((time, kind, units)) => Entry { time, kind, units })
  entries.push(Entry { time: 100, kind: :sale, units: 1 })
  if stock is some(units) {
    entries.push(Entry { time: 50, kind: :count, units: units + 1 })
  }

  if is_over { entries.push(Entry { time: 200, kind: :sale, units: 1 }) }
  diagnose(
    Span { from: 100, to: if is_over { 200 } else { none } },
    Book(entries),
    2,
    150,
    wait => 200 - wait.since - wait.gone.sum(span => (span.to else 200) - span.from) > 10,
  )
}

test "an empty book means out of stock, unless goods turn up unrecorded" {
  expect diagnosis(0, [(195, :delivery, 24)])
    is Diagnosis { cause: :out_of_stock, ending: :delivery(195), .. }
  expect diagnosis(0, [], is_over: false)
    is Diagnosis { cause: :out_of_stock, ending: :ongoing, .. }
  expect diagnosis(5, [(110, :write_off, 5), (195, :delivery, 24)]).cause == :out_of_stock
  expect diagnosis(0, [(195, :customer_return, 1)]).cause == :out_of_stock
  expect diagnosis(0, []).cause == :unrecorded_stock
}

test "a count that finds the book's goods missing means phantom stock" {
  expect diagnosis(12, [(150, :count, 0), (195, :delivery, 24)]).reason
    == :counted(Count { time: 150, found: 0, book: 12 })
  expect diagnosis(12, [(150, :count, 0), (160, :count, 0)], is_over: false).cause == :phantom_stock
  expect diagnosis(12, [(150, :count, 2), (195, :delivery, 24)]).cause == :phantom_stock
  expect diagnosis(12, [(195, :count, 0)])
    is Diagnosis { cause: :phantom_stock, ending: :count_correction(195), .. }
  expect diagnosis(0, [(120, :delivery, 24), (150, :count, 0), (195, :delivery, 24)])
    is Diagnosis { cause: :phantom_stock, unshelved: none, .. }
}

test "goods that were counted, or that sold with no delivery, were in the back room" {
  expect diagnosis(12, [(195, :count, 12)])
    is Diagnosis { cause: :back_room, ending: :count(195), .. }
  expect diagnosis(12, [(195, :count, 3)]).cause == :back_room
  expect diagnosis(0, [(150, :count, 6), (195, :delivery, 24)]).cause == :back_room
  expect diagnosis(12, [(150, :count, 0), (195, :count, 12)]).cause == :back_room
  expect diagnosis(12, [(150, :count, 11)], is_over: false).cause == :back_room
  expect diagnosis(12, []) is Diagnosis { cause: :back_room, ending: :nothing_recorded, .. }
}

test "if a delivery ended it, the next count tells whether the book's goods existed" {
  expect diagnosis(12, [(195, :delivery, 24)]).cause == :phantom_stock
  expect diagnosis(12, [(195, :delivery, 24), (300, :count, 23)]).cause == :phantom_stock
  expect diagnosis(12, [(195, :delivery, 24), (300, :count, 35)]).cause == :back_room
}

test "the book's goods didn't exist if the next count is short by more than half of them" {
  // The book says 35 at the count.
  expect diagnosis(12, [(195, :delivery, 24), (300, :count, 29)]).cause == :back_room
  expect diagnosis(12, [(195, :delivery, 24), (300, :count, 28)]).cause == :phantom_stock
}

test "a book that's below zero is empty" {
  expect diagnosis(0, [(110, :write_off, 3), (195, :delivery, 24)]).reason == :book_was_empty
  expect diagnosis(0, [(110, :write_off, 3)]).cause == :unrecorded_stock
}

test "of the records just before the next sale, a delivery is named first, and then a count" {
  (delivered, counted, returned) = each((192, 194, 196), (196, 194, 192))
  others: List<(Time, Kind, Units)> = [(counted, :count, 12), (returned, :customer_return, 1)]
  expect diagnosis(12, others + [(150, :delivery, 6), (delivered, :delivery, 6)]).ending
    == :delivery(delivered)
  expect diagnosis(if returned < counted { 11 } else { 12 }, others).ending == :count(counted)
  expect diagnosis(12, others[1..]).ending == :customer_return(returned)
}

test "a delivery that doesn't bring sales back was left in the back room" {
  expect diagnosis(0, [(150, :delivery, 24)]) is Diagnosis {
    cause: :out_of_stock,
    unshelved: some(Wait { since: 150, .. }),
    ending: :nothing_recorded,
    ..,
  }

  expect diagnosis(12, [(120, :count, 0), (150, :delivery, 24)]).unshelved?.since == 150
  expect diagnosis(12, [(150, :delivery, 24)])
    is Diagnosis { cause: :back_room, unshelved: none, .. }
}

test "a delivery waits only until the last of it is written off" {
  delivered: List<(Time, Kind, Units)> = [(120, :delivery, 24), (130, :write_off, 20)]
  expect diagnosis(0, delivered).unshelved == Wait { since: 120 }
  expect diagnosis(0, delivered + [(150, :write_off, 4), (195, :delivery, 24)]).unshelved
    == Wait { since: 120, gone: [Span { from: 150, to: 195 }] }

  // Writing off a hundred that never existed leaves the delivery where it was.
  expect diagnosis(100, [(120, :delivery, 24), (130, :write_off, 100)]).reason
    == :delivery_did_not_help
}

test "short waits add up, if goods are delivered and written off every day" {
  var records = List<(Time, Kind, Units)>()
  for time in 110..190 by 10 {
    records.extend([(Time(time), :delivery, 6), (Time(time + 5), :write_off, 6)])
  }

  expect diagnosis(0, records).unshelved?.since == 110
}

test "if sales begin again after a delivery was sent back, it didn't end the episode" {
  expect diagnosis(12, [(120, :delivery, 24), (121, :write_off, 24)])
    is Diagnosis { cause: :back_room, reason: :resumed_without_delivery, .. }
}

test "a delivery that the next count found mostly missing wasn't in the back room" {
  // The book has 10 too many already, or none. The count comes after the episode's one sale.
  (phantom, (arrived, unshelved_since)) =
    (each(0, 10), each((0, none), (11, none), (12, some(150))))
  found =
    diagnosis(phantom, [(150, :delivery, 24), (195, :delivery, 6), (300, :count, arrived + 5)])
  expect found.cause.is_missing and found.unshelved?.since == unshelved_since

  // A count before the delivery says nothing about it.
  recounted = diagnosis(phantom, [
    (120, :count, 0),
    (150, :delivery, 24),
    (195, :delivery, 6),
    (300, :count, arrived + 5),
  ])
  expect recounted.unshelved?.since == unshelved_since
}

test "a product's first count can show that a delivery never came" {
  expect diagnosis(none, [(120, :delivery, 240), (150, :count, 1), (195, :delivery, 24)])
    is Diagnosis { cause: :out_of_stock, reason: :counted(_), unshelved: none, .. }
}

test "a delivery that waited is named, even after one that was lost or sent back" {
  waited: List<(Time, Kind, Units)> = [(120, :delivery, 24), (150, :delivery, 24)]
  expect diagnosis(0, waited + [(300, :count, 23)]).unshelved == Wait { since: 150 }
  expect diagnosis(0, waited + [(121, :write_off, 24)]).unshelved == Wait { since: 150 }
}

test "a count that finds only what a customer returned doesn't put the loss in the back room" {
  returned: List<(Time, Kind, Units)> = [(150, :customer_return, 1), (160, :count, 1)]
  expect diagnosis(0, returned + [(195, :delivery, 24)]).cause == :out_of_stock
  expect diagnosis(12, returned + [(120, :count, 0)], is_over: false).cause == :phantom_stock
  expect diagnosis(0, [(150, :customer_return, 1), (160, :count, 4)]).cause == :back_room
}

test "selling a returned unit shows no other stock, but selling more does" {
  expect diagnosis(0, [(150, :customer_return, 1)]).cause == :out_of_stock
  expect diagnosis(0, [(150, :customer_return, 1), (210, :sale, 1)]).cause == :unrecorded_stock
  expect diagnosis(12, [(150, :customer_return, 1), (210, :sale, 1)]).cause == :back_room
}

test "a delivery at the time of the next sale ends the episode, and a count then comes after it" {
  expect diagnosis(0, [(200, :delivery, 24)]).ending == :delivery(200)
  expect diagnosis(1, [(200, :count, 0)]).cause == :back_room
}

test "with no record to go by, the cause is left open" {
  expect diagnosis(12, [], is_over: false) is Diagnosis { cause: :unexplained, book: some(12), .. }
  expect diagnosis(none, [], is_over: false).cause == :unexplained
  expect diagnosis(none, [(195, :delivery, 24)]).cause == :out_of_stock
}

test "a remnant that a count found is out of stock, and one unit more is the back room" {
  (found, cause) = each((1, Cause.out_of_stock), (2, Cause.out_of_stock), (3, Cause.back_room))
  (stock, is_delivered) = each((0, true), (found, true), (0, false), (found, false), (12, false))
  delivered: List<(Time, Kind, Units)> = if is_delivered { [(195, :delivery, 24)] } else { [] }
  result = diagnosis(stock, delivered + [(150, :count, found)])
  expect result.cause == cause
    and result.reason == :counted(Count { time: 150, found, book: stock })
}

test "a remnant is what a count found apart from returns" {
  expect diagnosis(0, [(150, :customer_return, 1), (160, :count, each(2, 3))]).cause
    == :out_of_stock
}

test "a remnant that a count confirms after a delivery is out of stock" {
  expect diagnosis(2, [(195, :delivery, 24), (300, :count, 25)])
    is Diagnosis { cause: :out_of_stock, reason: :book_had_remnant, .. }
  expect diagnosis(2, [(195, :delivery, 24), (196, :count, 26)])
    is Diagnosis { cause: :out_of_stock, reason: :counted(Count { time: 196, .. }), .. }
  expect diagnosis(3, [(195, :delivery, 24), (300, :count, 26)]).cause == :back_room
}

test "a book of one doesn't make a remnant of the thirty that a count found" {
  expect diagnosis(1, [(150, :count, 30), (195, :delivery, 24)]).cause == :back_room
}

test "a remnant that's missing, or was written off late, is phantom stock" {
  expect diagnosis(2, [(195, :delivery, 24), (300, :count, 23)]).cause == :phantom_stock
  expect diagnosis(1, [(150, :count, 0), (195, :delivery, 24)]).cause == :phantom_stock
  expect diagnosis(12, [(160, :write_off, 12), (170, :count, 1)]).reason == :written_off(160)
}

test "only a count of more than a remnant overrules a count of none, or of a remnant" {
  earlier: List<(Time, Kind, Units)> = [(120, :count, each(0, 1)), (130, :count, 2)]
  expect diagnosis(1, earlier).cause == :out_of_stock
  expect diagnosis(1, earlier + [(150, :count, 3)])
    is Diagnosis { cause: :back_room, reason: :counted(Count { time: 150, .. }), .. }
}

test "a delivery that waits after a remnant is split off, unless most of it never came" {
  records: List<(Time, Kind, Units)> = [(120, :count, 2), (150, :delivery, 4)]
  expect diagnosis(2, records) is Diagnosis { cause: :out_of_stock, unshelved: some(_), .. }

  // The remnant was there too, and one unit has sold.
  expect diagnosis(2, records + [(300, :count, 3)]).unshelved == Wait { since: 150 }
  expect diagnosis(2, records + [(300, :count, 2)]).unshelved is none
}

type Stocked = Int where 0 <= it <= 30
type Sooner = Int where 101 <= it <= 180

test "nobody is sent to the back room when the last count found a remnant, whatever came before" (
  stock: Stocked?,
  earlier: List<(Sooner, Kind, Stocked)>,
  is_over: Bool,
) {
  records = earlier.filter(r => r.1 != :sale).map(r => (Time(r.0), r.1, Units(r.2)))
  found =
    diagnosis(stock.map(units => Units(units)), records + [(185, :count, each(1, 2))], is_over)
  expect found.cause is not :back_room | :unrecorded_stock and found.unshelved is none
}

test "a delivery that's booked later that day ended the episode, if the book had a remnant or less" {
  late: List<(Time, Kind, Units)> = [(250, :delivery, 24), (260, :delivery, 24)]
  expect diagnosis(0, late) is Diagnosis {
    cause: :out_of_stock,
    ending: :delivery(250),
    book: some(0),
    unshelved: none,
    ..,
  }

  expect diagnosis(2, late) is Diagnosis { cause: :phantom_stock, ending: :delivery(250), .. }
  expect diagnosis(each(none, some(Units(3))), late)
    is Diagnosis { cause: :back_room, ending: :nothing_recorded, .. }
}

test "a late booking has to be on the sale's date, with no delivery during the episode" {
  expect diagnosis(0, [(86_399, :delivery, 24)]).ending == :delivery(86_399)
  expect diagnosis(0, [(86_400, :delivery, 24)]).cause == :unrecorded_stock
  expect diagnosis(0, [(120, :delivery, 24), (121, :write_off, 24), (250, :delivery, 24)]).cause
    == :unrecorded_stock
}

test "a count between a sale and its late booking has to find the delivery too" {
  expect diagnosis(2, [(220, :count, 25), (250, :delivery, 24)]).cause == :out_of_stock
  expect diagnosis(2, [(220, :count, 23), (250, :delivery, 24)])
    is Diagnosis { cause: :phantom_stock, reason: :counted(Count { book: some(1), .. }), .. }
}

type Around = Int where 101 <= it <= 260
type Booked = Int where 201 <= it <= 250

test "a late booking gets the cause of a delivery that came just before the sale" (
  stock: Few,
  others: List<(Around, Kind, Few)>,
  booked: Booked,
  units: Stocked,
) {
  var records = List<(Time, Kind, Units)>()
  for (time, kind, amount) in others {
    if (kind == :sale and time < 200) or (kind == :delivery and time <= booked) { continue }
    records.push((time, kind, amount))
  }

  late = diagnosis(stock, records + [(booked, :delivery, units)])
  on_time = diagnosis(stock, records + [(200, :delivery, units)])
  before_sale = records.filter(r => r.0 < 200 or (r.0 == 200 and r.1 == :customer_return))
  book = Book(
    before_sale.map(r => Entry { time: r.0, kind: r.1, units: r.2 })
      + [Entry { time: 100, kind: :count, units: stock }]
  )
  if book.stock_at(200) is some(left) and left <= 2 {
    expect late.cause == on_time.cause and late.book == on_time.book
    expect late.ending == :delivery(booked) and late.unshelved is none
  } else {
    expect late.ending is not :delivery(_)
  }
}

type Few = Int where 0 <= it <= 3
type Nearby = Int where 90 <= it <= 210

test "any records get a diagnosis, and only missing goods can be unshelved later" (
  stock: Few?,
  records: List<(Nearby, Kind, Few)>,
  is_over: Bool,
) {
  found = diagnosis(
    stock.map(units => Units(units)),
    records.map(r => (Time(r.0), r.1, Units(r.2))),
    is_over,
  )
  expect found.unshelved is none or found.cause.is_missing
  expect (found.ending is :ongoing) == not is_over
}

// What the records may show while the store has none of the goods that its shelf lacks.
type Mishap = counted | sent_back | never_came | returned

type Mishaps = List<Mishap> where it.size <= 5

// Customers' returns are all the goods that the store has.
fn held_after(mishaps: [Mishap]) -> Units { mishaps.count(mishap => mishap == :returned) }

// The mishaps' records, between times 110 and 171.
fn records_of(mishaps: [Mishap]) -> List<(Time, Kind, Units)> {
  var records = List<(Time, Kind, Units)>()
  for turn, mishap in mishaps {
    time = Time(110 + 15 * turn)
    match mishap {
      :counted => records.push((time, :count, held_after(mishaps[..turn])))
      :returned => records.push((time, :customer_return, 1))
      :sent_back => records.extend([(time, :delivery, 24), (time + 1, :write_off, 24)])
      :never_came => records.push((time, :delivery, 24))
    }
  }

  records
}

test "the back room isn't blamed while the store has no goods, whatever its book says" (
  mishaps: Mishaps,
) {
  // If no delivery ends the episode, a returned unit may be sold.
  (stock, is_delivered) = (each(none, some(Units(0)), some(Units(12))), each(true, false))
  is_over = is_delivered or (mishaps.has(:returned) and each(true, false))
  var records = records_of(mishaps), left = held_after(mishaps) - if is_over { 1 } else { 0 }
  if is_delivered {
    records.push((195, :delivery, 24))
    left += 24
  }

  // Only a count can show that a delivery never came.
  if mishaps.has(:never_came) { records.push((300, :count, left)) }
  found = diagnosis(stock, records, is_over)
  expect found.cause.is_missing or found.cause == :unexplained
  expect found.unshelved is none
}

test "a delivery that then waits in the back room is blamed from its own time" (mishaps: Mishaps) {
  stock = each(none, some(Units(0)), some(Units(12)))
  found = diagnosis(
    stock,
    records_of(mishaps) + [(180, :delivery, 24), (300, :count, 23 + held_after(mishaps))],
  )
  expect found.unshelved?.since == 180 or (stock is none and found.cause == :back_room)
}

type Early = Int where 101 <= it < 150
type Late = Int where 150 < it < 190

test "it's out of stock only if the book was empty for most of the silence" (
  early: Early,
  late: Late,
  early_units: Few,
  is_counted: Bool,
  is_over: Bool,
) {
  var records: List<(Time, Kind, Units)> = [(early, :write_off, early_units)]
  if early_units < 3 { records.push((late, :write_off, 3 - early_units)) }
  if is_counted { records.push((192, :count, 0)) }
  if is_over { records.push((195, :delivery, 24)) }
  expect diagnosis(3, records, is_over).cause
    == if early_units == 3 { :out_of_stock } else { :phantom_stock }
}

// A count of a remnant is left out, since nobody is sent to look for that whatever follows.
type Arrival = counted(Stocked) | delivered(Stocked)
type Arrivals = List<Arrival> where it.size <= 4
type Later = Int where 151 <= it <= 199

// The arrivals' records, from time `first`, and the book stock that they leave.
fn arrive(stock: Int, arrivals: [Arrival], first: Int) -> (List<(Time, Kind, Units)>, Units) {
  var records = List<(Time, Kind, Units)>(), left = stock
  for turn, arrival in arrivals {
    (kind, units) = match arrival {
      :counted(found) => (Kind.count, found + 3)
      :delivered(came) => (Kind.delivery, came + 1)
    }

    records.push((first + turn, kind, units))
    left = units + if kind == :delivery { left } else { 0 }
  }

  (records, left)
}

test "once write-offs have emptied the book early, nothing that came before them matters" (
  stock: Stocked,
  arrivals: Arrivals,
  later: List<(Later, Kind, Stocked)>,
  next_count: Stocked?,
  is_over: Bool,
) {
  emptied = each(109, 150)
  (earlier, left) = arrive(stock + 1, arrivals, emptied - 8)
  write_offs: List<(Time, Kind, Units)> = [
    (emptied - 1, :write_off, left / 2),
    (emptied, :write_off, left - left / 2),
  ]
  var rest = later.filter(r => r.1 != :sale).map(r => (Time(r.0), r.1, Units(r.2)))
  if is_over and next_count is some(units) { rest.push((300, :count, units)) }
  found = diagnosis(stock + 1, earlier + write_offs + rest, is_over)
  empty = diagnosis(0, rest, is_over)
  expect found.book == empty.book and (empty.unshelved is none or found.unshelved is not none)

  // An earlier delivery's few moments still count, so a later one that also went again may stall.
  waits_add_up = earlier.any(r => r.1 == :delivery)
    and rest.any(came => came.1 == :delivery and rest.any(r => r.1 == :write_off and r.0 >= came.0))
  if waits_add_up and found.reason == :book_was_empty {
    expect found.cause == :out_of_stock and empty.cause is :out_of_stock | :unrecorded_stock
  } else {
    expect (found.cause, found.reason) == (empty.cause, empty.reason)
  }
}

test "a delivery waits until the book is written off, whatever a count found of it" {
  (counts, left) = each((List<Int>(), 36), ([36], 36), ([30], 30))
  counted = counts.map(units => (Time(120), Kind.count, Units(units)))
  found =
    diagnosis(12, counted + [(110, :delivery, 24), (140, :write_off, left), (195, :delivery, 24)])
  expect (found.cause, found.reason, found.book) == (:out_of_stock, :book_was_empty, 0)
  expect found.unshelved == Wait { since: 110, gone: [Span { from: 140, to: 195 }] }
}

test "a delivery's wait before its write-off counts, even if a remnant then turns up" {
  gone: List<(Time, Kind, Units)> = [(110, :delivery, 24), (140, :write_off, 24)]
  expect diagnosis(0, gone + [(150, :count, 1), (195, :delivery, 24)]).unshelved
    == Wait { since: 110, gone: [Span { from: 140, to: 195 }] }
}

test "counted goods that are written off after half of the baskets were in the back room" {
  (time, cause) = each((150, Cause.out_of_stock), (151, Cause.back_room))
  expect diagnosis(20, [(110, :count, 20), (time, :write_off, 20), (195, :delivery, 24)]).cause
    == cause
}

test "nobody looks for a counted remnant, even if it's written off and sales then begin again" {
  expect diagnosis(2, [(110, :count, 2), (120, :write_off, 2)]).cause == :out_of_stock
  expect diagnosis(2, [
    (110, :count, 0),
    (115, :customer_return, 1),
    (120, :write_off, 1),
    (210, :sale, 5),
  ]).cause.is_missing
}

type Plenty = Int where 3 <= it <= 1000
type Counts = List<Stocked> where it.size <= 3

// Counts that find these units, at times from 130.
fn counts_of(found: [Int]) -> List<(Time, Kind, Units)> {
  List.filled_by(found.size, turn => (Time(130 + turn), Kind.count, Units(found[turn])))
}

test "goods that were counted before any delivery are in the back room, whatever the book said" (
  stock: Units?,
  earlier: Counts,
  found: Plenty,
  is_delivered: Bool,
  is_over: Bool,
) {
  var records = counts_of(earlier.map(units => Int(units)) + [found])
  if is_delivered { records.push((each(170, 195), :delivery, 24)) }
  expect diagnosis(stock.map(units => Units(units / 2)), records, is_over).cause == :back_room
}

test "a delivery waited if a count found more than a remnant of it, however much was booked" (
  booked: Plenty,
  earlier: Counts,
  found: Plenty,
  is_over: Bool,
) {
  stock = each(none, some(Units(0)), some(Units(400)))
  counts = counts_of(earlier.map(units => units + 1) + [found])
  result = diagnosis(stock, counts + [(120, :delivery, booked)], is_over)
  expect result.cause == :back_room or result.unshelved == Wait { since: 120 }
}

test "a short count shows that a delivery came only by more than a remnant of it" {
  delivered: List<(Time, Kind, Units)> = [(120, :delivery, 500)]
  (others, held) = each(
    (List<(Time, Kind, Units)>(), 0),
    ([(110, :count, 2)], 2),
    ([(125, :customer_return, 4)], 4),
  )

  expect diagnosis(0, delivered + others + counts_of([held + 2])).unshelved is none
  expect diagnosis(0, delivered + others + counts_of([held + 3])).unshelved == Wait { since: 120 }

  // What a later delivery brought isn't part of it, and a count after the episode doesn't show it.
  expect diagnosis(0, delivered + [(125, :delivery, 24), (130, :count, 26)]).unshelved?.since == 125
  expect diagnosis(0, delivered + [(300, :count, 240)]).unshelved is none
}

test "what a count found of a delivery waits only until it's written off" {
  time = each(140, 160)
  found = diagnosis(0, [(120, :delivery, 500), (130, :count, 240), (time, :write_off, 240)], false)
  expect found.unshelved == Wait { since: 120, gone: [Span { from: time, to: none }] }
}

test "a count of goods that were all written off doesn't shorten a later delivery's wait" {
  gone: List<(Time, Kind, Units)> = [(101, :delivery, 1), (102, :count, 3), (103, :write_off, 3)]
  later: List<(Time, Kind, Units)> = [
    (151, :write_off, 1),
    (152, :delivery, 2),
    (153, :write_off, 1),
  ]
  expect diagnosis(1, gone + later, is_over: false).unshelved == Wait { since: 152 }
}

test "a later count of none or a remnant overrules a short count" {
  (last, is_over) = (each(0, 2), each(false, true))
  ending: List<(Time, Kind, Units)> = if is_over { [(195, :delivery, 24)] } else { [] }
  for result in [
    diagnosis(400, counts_of([190, last]) + ending, is_over),
    diagnosis(0, counts_of([240, last]) + ending + [(120, :delivery, 500)], is_over),
  ] {
    expect result.cause.is_missing and result.unshelved is none
  }
}

test "a short count that finds a remnant apart from returns is still phantom stock" {
  (found, cause) = each((7, Cause.phantom_stock), (8, Cause.back_room))
  expect diagnosis(400, [(120, :customer_return, 5), (130, :count, found)], false).cause == cause
}

// What else may happen to a book, at some time in an episode.
type Event = counted | written_off | delivered
type Events = List<(Sooner, Event)> where it.size <= 3
type Returned = Int where 1 <= it <= 5
type UntilSale = Int where 101 <= it <= 200

test "a return changes no cause or evidence, whenever it comes, if more than that then sells" (
  stock: Few?,
  events: Events,
  time: UntilSale,
  returned: Returned,
) {
  is_booked_late = each(false, true)
  var without: List<(Time, Kind, Units)> = [(210, :sale, returned)]
  if is_booked_late { without.push((250, :delivery, 24)) }

  // A count finds the book's goods, and a write-off takes all of them.
  var with_return = without + [(Time(time), Kind.customer_return, Units(returned))]
  var held: Int = stock else 0, last = 0
  for (at, event) in events.sorted_by(pair => pair.0) {
    if at == last or (event == :written_off and held == 0) { continue }
    (kind, units) = match event {
      :counted => (Kind.count, held)
      :written_off => (Kind.write_off, held)
      :delivered => (Kind.delivery, 24)
    }

    without.push((at, kind, units))
    with_return.push((at, kind, units + if kind == :count and time <= at { returned } else { 0 }))
    held += Entry { time: at, kind, units }.movement()
    last = at
  }

  [plain, found] = [without, with_return].map(records => {
    diagnosis(stock.map(units => Units(units)), records)
  }) else panic("there are two")

  expect (found.cause, found.unshelved?.since) == (plain.cause, plain.unshelved?.since)
  expect found.reason == plain.reason or (found.reason, plain.reason) is (:counted(_), :counted(_))
}

test "a return that's written off again leaves the book as it was" {
  stock = each(0, 12)
  records: List<(Time, Kind, Units)> = [(120, :customer_return, 1), (121, :write_off, 1)]
  expect diagnosis(stock, records + [(195, :delivery, 24), (210, :sale, 5)]).book == stock
}

test "writing off a return after a count of none doesn't start the book afresh" {
  records: List<(Time, Kind, Units)> = [
    (110, :count, 0),
    (120, :customer_return, 1),
    (121, :write_off, 1),
  ]
  expect diagnosis(12, records, is_over: each(false, true))
    is Diagnosis { cause: :phantom_stock, book: some(12), .. }
}

test "a return that takes the book over a remnant still ended the episode, and not a late booking" {
  found = diagnosis(0, [(195, :customer_return, 3), (210, :sale, 5), (250, :delivery, 24)])
  expect (found.cause, found.ending) == (:out_of_stock, :customer_return(195))
}
