// Measures the threshold chart as the browser draws it, on sample month 1.
import test_tabs { BoundingBox, BrowserTab, css, wait }
import ../app
import ../month/source { MadeUpMonths, Months }
import ./sample_page { open_limit }

with test_tabs, Months = MadeUpMonths {}

fn open_chart(tab: BrowserTab) {
  tab.click("Edit Limit")
  tab.click("Try other thresholds")
  wait(2s)
}

// One part of each of the seven columns, from left to right.
fn boxes(tab: BrowserTab, part: Str) -> List<BoundingBox> {
  List.filled_by(7, i => tab.bounding_box(css(".tuner button:nth-child({i + 1}) {part}")))
}

fn bottom(box: BoundingBox) -> F64 { box.y + box.height }

fn is_near(one: F64, other: F64) -> Bool { (one - other).abs() < 0.5 }

test "the worst threshold hangs lowest, and the best reaches highest" {
  set_time_limit(120s)
  tab = open_limit(200, :decline)
  open_chart(tab)
  expect tab.texts(css(".tuner .net"))
    == ["−$98.8k", "−$92.6k", "−$46.8k", "−$2.9k", "$11.0k", "$14.7k", "$13.5k"]

  bars = boxes(tab, ".bar")
  (worst, best) = (bars[0], bars[5])
  expect bars.all(bar => bar.y >= best.y)
  expect bars[..4].all(bar => is_near(bar.y, bottom(best)))
  expect bars[4..].all(bar => is_near(bottom(bar), bottom(best)))
  expect 0.145 < best.height / worst.height < 0.155
}
