// Reads a file of purchases, from its text to the cards that are replayed.
import ./batch { Batch }
import ./card_numbers { is_card_number, with_aliases }
import ./sheet { read_rows }

// A file with several faults is refused for the first that these steps meet.
pub fn read_batch(text: Str) -> Batch {
  claim if succeeds { result.cards.all(card => not is_card_number(card.holder)) }

  // First its header, then having too many good rows, and then having any bad ones.
  written = read_rows(text)

  // Then an alias that could be two cards. This comes before any refusal that names a card.
  rows = with_aliases(written)

  // Then having no purchases, too many days, or too many purchases on one card.
  Batch.of(rows)
}
