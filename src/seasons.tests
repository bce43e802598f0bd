import ./history { history_of }
import ./shop { Basket, at, days, footfall, goods }

// Thirteen weeks of a product that sells twelve a day, but only one on its slow days. Returns the
// first day and the length in days of each slow spell.
fn slow_spells(is_slow: fn(Basket) -> Bool) -> List<(Int, Int)>? {
  traffic = footfall(91)
  tea = goods(91, [], b => b.number % (if is_slow(b) { 360 } else { 30 }) == 0)
  pace = Pace { history: history_of(tea, traffic), demand: Demand.flat(1.0 / 30.0), traffic }
  (try pace.slow_weeks()).map(spell => {
    ((spell.from - at(0)) / wall_time.seconds_per_day, (traffic.baskets_in(spell) + 1) / 360)
  })
}

test "it takes two weeks of slow selling to make a pace" {
  expect slow_spells(b => 30 <= b.day < 43) == none
  expect slow_spells(b => 30 <= b.day < 45) == [(30, 15)]
}

test "slow spells count together, if each lasts a week" {
  expect slow_spells(b => b.day is 10..=17 | 40..=45 | 70..=77) == [(10, 8), (70, 8)]
}

fn season_for(span: Span, spell: Span) -> Span? {
  traffic = footfall(91)
  season_around(Silence { span, baskets: traffic.baskets_in(span) }, [spell], traffic)
}

test "a season needs two weeks beside the silence" {
  expect season_for(days(30, 34), days(28, 46)) == days(28, 46)
  expect season_for(days(30, 34), days(28, 45)) == none
}

test "a silence is in a season only if it began and ended there" {
  expect season_for(days(27, 31), days(28, 70)) == none
  expect season_for(days(67, 71), days(28, 70)) == none
  expect season_for(Span { from: at(85), to: none }, Span { from: at(28), to: none }) == none
}
