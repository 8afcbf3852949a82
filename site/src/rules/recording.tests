fn ticks() -> List<Int> { List.filled_by(600, tick => tick) }

test "no copy is perfect, even between hiccups" {
  var rng = random.new(each(0..4))
  model = dance.improvise(edit rng)
  follower = imitate(model, 4, 10, edit rng)
  expect ticks().count(tick => follower[tick] != model[wrap(tick - 4)]) > 300
  expect ticks().filter(tick => follower[tick].is_hiccup) == [10, 110, 210, 310, 410, 510]
}
