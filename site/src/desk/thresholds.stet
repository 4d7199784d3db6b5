import ../engine/clause { Threshold, Unit }

const counts: List<Threshold> = [1, 2, 3, 4, 5, 6, 7, 8, 10, 12, 15, 20, 30, 40]

const amounts: List<Threshold> = [
  1, 2, 5, 10, 20, 50, 75, 100, 150, 200, 300, 400, 500, 600, 800, 1_000, 1_200, 1_500, 2_000,
  3_000, 5_000,
]

// A threshold among the round numbers on each side of it, in order.
pub fn nearby_thresholds(threshold: Threshold, unit: Unit) -> List<Threshold> {
  round = if unit == :count { counts } else { amounts }
  below = round.filter(it => it < threshold)
  all = below + [threshold] + round.filter(it => it > threshold)
  first = (below.size - 3).clamp(0, all.size - 7)
  all[first..first + 7]
}

expect nearby_thresholds(250, :dollars) == [100, 150, 200, 250, 300, 400, 500]
expect nearby_thresholds(1, :count) == [1, 2, 3, 4, 5, 6, 7]

test "there are always seven different choices, with the threshold among them" (
  threshold: Threshold,
  unit: Unit,
) {
  choices = nearby_thresholds(threshold, unit)
  expect Set.of(choices).size == 7 and choices.has(threshold)
}
