import ./book { Kind, Units }

fn absences_of(records: [(Time, Kind, Units)]) -> List<Absence> {
  find(Book(records.map(((time, kind, units)) => Entry { time, kind, units })))
}

test "a book of none shows no goods until the next entry" {
  expect absences_of([(10, :count, 1), (20, :sale, 1), (30, :delivery, 5)])
    == [Absence { span: Span { from: 20, to: 30 }, is_doubtful: false }]
}

test "a book below zero shows no goods only from its last sale before it's above zero again" {
  expect absences_of([
    (10, :count, 1),
    (20, :sale, 2),
    (30, :sale, 1),
    (40, :delivery, 5),
    (50, :sale, 1),
  ]) == [Absence { span: Span { from: 30, to: 40 }, is_doubtful: false }]
}

test "the time before a count of none is doubtful, and so is that after it if unbooked goods sell" {
  (booked, is_doubtful) = each((86_399, false), (86_400, true))
  expect absences_of([
    (10, :count, 5),
    (20, :count, 0),
    (30, :sale, 1),
    (booked, :delivery, 5),
  ])[..2]
    == [
      Absence { span: Span { from: 10, to: 20 }, is_doubtful: true },
      Absence { span: Span { from: 20, to: 30 }, ends_at_sale: true, is_doubtful },
    ]
}
