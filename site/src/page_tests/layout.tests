// Checks where the browser has drawn things.
import test_tabs { BoundingBox }

pub fn bottom(box: BoundingBox) -> F64 { box.y + box.height }

fn right(box: BoundingBox) -> F64 { box.x + box.width }

fn are_apart(a: BoundingBox, b: BoundingBox, gap: F64) -> Bool {
  right(a) + gap <= b.x or right(b) + gap <= a.x or bottom(a) <= b.y or bottom(b) <= a.y
}

// Each label is within the frame's width, and clear of the other labels and of any `obstacles`.
// Two that are side by side have at least `gap` pixels between them.
pub fn expect_apart(
  labels: [BoundingBox],
  frame: BoundingBox,
  obstacles: [BoundingBox] = [],
  gap: F64 = 0.0,
) {
  for i, label in labels {
    expect frame.x <= label.x and right(label) <= right(frame)
    expect (labels[..i] + obstacles).all(other => are_apart(label, other, gap))
  }
}
