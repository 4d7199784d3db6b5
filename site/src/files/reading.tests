import ./refusal { Refusal }
import ./samples { file_of, small_lines }

// The page's own test, in page_tests/loading.tests, has the order of the later refusals.
test "a bad header comes before too many purchases, and those before a bad row" {
  set_time_limit(120s)
  rows = ["K1"] + List.filled(100_000, small_lines[1])
  expect read_batch(file_of(rows)) fails Refusal.bad_rows(1, _)

  too_long = file_of(rows + [small_lines[1]])
  expect read_batch(too_long) fails Refusal.too_many_purchases
  expect read_batch(too_long.replace(",label", "")) fails Refusal.missing_columns(_)
}
