import ./calendar { day_of }

test "a month has 600 cardholders, 50 thefts and every story, all within its 30 days" {
  cards = make_month(each(1..=6))
  expect Set.of(cards.map(card => card.holder)).size == 600 and cards.size == 600
  expect cards.count(card => card.history.any(it => it.truth.is_fraud())) == 50

  all = cards.flat_map(card => card.history)
  expect Set.of(all.map(it => it.truth)).size == Story.all.size
  expect all.all(it => it.truth is :told(_))
  expect all.all(it => day_of(it.purchase.at) < 30)
}

test "a number always gives the same month, and the next gives another" {
  expect make_month(1) == make_month(1)
  expect make_month(1) != make_month(2)
}

test "no story runs past the end of the month" (seed: u32, story: Story) {
  var diary = Diary { rng: random.new(seed) }
  tell(edit diary, story)
  expect not diary.history.is_empty() and diary.history.all(it => day_of(it.purchase.at) < 30)
}
