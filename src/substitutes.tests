import ./shop { Basket, at, days, footfall, goods, unplanned }

// Products 0 and 1 both list product 2, whose purchases `buys` decides.
fn shifted(losses: [Loss], buys: fn(Basket) -> Bool) -> List<Int> {
  shifted_to(goods(28, [], buys), losses)
}

fn shifted_to(substitute: Product, losses: [Loss]) -> List<Int> {
  other = goods(28, [], _ => false)
  pairs = [Pair { product: 0, substitute: 2 }, Pair { product: 1, substitute: 2 }]
  gains([other, other, substitute], pairs, losses, footfall(28))
    .map(found => found.sum(gain => gain.purchases))
}

fn loss(product: Size, from: Int, to: Int, purchases: Size) -> Loss {
  Loss { product, span: days(from, to), purchases }
}

// One basket in ten, and 36 more a day on days 10 and 11.
fn with_rise(b: Basket) -> Bool {
  b.number % 10 == 0 or (b.day is 10 | 11 and b.number % 10 == 5)
}

test "a substitute's rise during an episode is counted as shifted" {
  expect shifted([loss(0, 10, 12, 100)], with_rise) == [72]
}

test "a substitute's usual sales aren't, and nor is a rise that chance explains" {
  expect shifted([loss(0, 10, 12, 100)], b => b.number % 10 == 0) == [0]
  expect shifted([loss(0, 10, 12, 100)], b => b.number % 10 == 0 or b.number is 3701 | 3801) == [0]
}

test "shelves that are empty at once share the rise" {
  expect shifted([loss(0, 10, 12, 200), loss(1, 10, 12, 100)], with_rise) == [48, 24]
}

// The substitute sells only 36, all on day 10.
fn only_on_day_ten(b: Basket) -> Bool { b.day == 10 and b.number % 10 == 0 }

test "no purchase is counted twice, if one shelf was empty for longer than another" {
  expect shifted([loss(0, 10, 20, 1000), loss(1, 10, 11, 100)], only_on_day_ten) == [18, 18]
}

test "rounding doesn't make more purchases shift than were made" {
  expect shifted([loss(0, 10, 11, 700), loss(1, 10, 11, 100)], only_on_day_ten).sum() == 36
}

test "a substitute isn't expected to sell while its own shelf is empty" {
  expect shifted(
    [loss(0, 10, 13, 100), loss(2, 12, 14, 72)],
    b => with_rise(b) and b.day is not 12 | 13,
  ) == [72, 0]
}

test "a substitute that only sells during the episode gained all of those purchases" {
  expect shifted([loss(0, 10, 12, 100)], only_on_day_ten) == [36]
}

test "usual sales aren't counted even if some shelf was always empty" {
  expect shifted([loss(0, 0, 14, 500), loss(1, 14, 28, 500)], b => b.number % 10 == 0) == [0, 0]
}

test "gains are scaled down to what was lost" {
  found = [Gain { substitute: 1, purchases: 30 }, Gain { substitute: 2, purchases: 10 }]
  expect limited_to(20, found).map(gain => gain.purchases) == [15, 5]
  expect limited_to(50, found) == found
}

fn listed(from: Int, to: Int) -> List<Period> { [Period { from: at(from), to: at(to) }] }

test "a rise isn't a shift while the substitute is promoted or delisted" {
  soy = goods(28, [], with_rise)
  (period, expected) = each((listed(10, 12), 0), (listed(11, 12), 36))
  expect shifted_to(Product { ..soy, promotions: unplanned(period) }, [loss(0, 10, 12, 100)])
    == [expected]
  expect shifted_to(Product { ..soy, delistings: period }, [loss(0, 10, 12, 100)]) == [expected]
}

test "a substitute's usual share leaves out its promotions and delistings" {
  busy = goods(28, [], b => with_rise(b) or (b.day >= 12 and b.number % 50 == 1))
  expect shifted_to(Product { ..busy, promotions: unplanned(listed(12, 28)) }, [
    loss(0, 10, 12, 100),
  ]) == [72]
  dropped = goods(28, [], b => with_rise(b) and b.day < 12)
  expect shifted_to(Product { ..dropped, delistings: listed(12, 28) }, [loss(0, 10, 12, 100)])
    == [72]
}

test "nothing shifts from a product while it's delisted, so others have all of that rise" {
  delisted = Loss { ..loss(0, 10, 12, 100), delistings: listed(11, 28) }
  expect shifted([delisted], with_rise) == [36]
  expect shifted([delisted, loss(1, 11, 12, 100)], with_rise) == [36, 36]
}

test "shelves share a rise by what each lost while it was measured" {
  soy = Product { ..goods(28, [], with_rise), promotions: unplanned(listed(12, 20)) }
  expect shifted_to(soy, [loss(0, 10, 20, 500), loss(1, 10, 12, 100)]) == [36, 36]
}

test "what a substitute gained for good from a dropped line isn't a later episode's shift" {
  dropped = Loss { ..loss(0, 3, 28, 100), delistings: listed(5, 28) }
  expect shifted(
    [dropped, loss(1, 20, 22, 100)],
    b => b.number % (if b.day < 3 { 10 } else { 5 }) == 0,
  ) == [72, 0]
}
