// With so few, baskets often share a time, and periods often overlap or run backward.
type Second = Int where 0 <= it <= 12
data Cut { from: Second, to: Second }

test "a timeline answers as a list of the times that are kept would" (
  seconds: List<Second>,
  first_cuts: List<Cut>,
  second_cuts: List<Cut>,
) {
  var list = seconds.map(second => Time(second)).sorted(), timeline = Timeline(list)
  for cuts in [first_cuts.first_items(2), second_cuts.first_items(2)] {
    list.retain(time => cuts.all(cut => time < cut.from or time >= cut.to))
    timeline = timeline.without(cuts.map(cut => Period { from: cut.from, to: cut.to }))
    expect timeline.size() == list.size
    for position in -1..=list.size { expect timeline.get(position) == list.get(position) }
    for time in 0..=13 {
      expect timeline.count_before(time) == list.count(earlier => earlier < time)
      expect timeline.position_of(time) == list.find(time)
    }
  }
}

test "a time is found on either side of a block's edge, even if its baskets straddle it" {
  (count, per_second) = (each(63, 64, 65, 200), each(1, 3, 150))
  times = List.filled_by(count, at => Time(2 * (at / per_second)))
  timeline = Timeline(times)
  for time in -1..=400 {
    expect timeline.count_before(time) == times.count(earlier => earlier < time)
    expect timeline.position_of(time) == times.find(time)
  }
}
