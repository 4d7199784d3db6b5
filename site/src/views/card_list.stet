// Draws something for each of some cards. A file may have 100,000, so they come a month's worth at
// a time.

const step = 600

pub view CardList(cards: [Size], item: view(Size)) {
  var most = step

  for card in cards[..min(@most, cards.size)] { item(card) }
  if cards.size > @most {
    <button class="link more" on.click={@most += step}>
      "Show {min(step, cards.size - @most)} more of {cards.size.with_commas()}"
    </button>
  }
}
