import ./shop { at, entry, footfall, goods }

pub fn history_of(product: Product, traffic: Traffic) -> History {
  History(Background(product, traffic), traffic)
}

test "the time before a count of none is learned from, unless it should have had ten purchases" {
  // Tea sells 36 a day, so ten take 100 baskets.
  (silent, is_learned) = each((99, true), (100, false))
  tea = goods(10, [entry(at(0), :count, 999), entry(at(10), :count, 0)], b => {
    b.number % 10 == (9 - silent).floor_mod(10) and b.number < 3600 - silent
  })

  expect history_of(tea, footfall(10)).samples.last()?.shows_demand == is_learned
}

test "the time after a count of none isn't learned from if the delivery is booked later that day" {
  (booked, is_learned) = each((at(5, 23), false), (at(6, 1), true))
  records = [entry(at(5), :count, 0), entry(booked, :delivery, 99)]
  cake = goods(10, records, b => b.number % 360 == 180)
  expect history_of(cake, footfall(10)).samples[5 * 12 + 2].shows_demand == is_learned
}
