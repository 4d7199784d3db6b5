// Measures the threshold chart as the browser draws it, on sample month 1.
import json
import test_tabs { BoundingBox, BrowserTab, css, wait }
import ../app
import ../desk/thresholds { nearby_thresholds }
import ../engine/amount_limit { limit_rule }
import ../engine/clause { Threshold }
import ../engine/rule { Action }
import ../month/month { make_month }
import ../month/source { MadeUpMonths, Months }
import ../scoring/balance { Estimates }
import ../scoring/plain_report
import ./layout { bottom, expect_apart }
import ./sample_page { open_limit }

with test_tabs, Months = MadeUpMonths {}

fn open_chart(tab: BrowserTab) {
  tab.click("Edit Limit")
  tab.click("Try other thresholds")
  wait(2s)
}

fn box_of(tab: BrowserTab, column: Int, part: Str) -> BoundingBox {
  tab.bounding_box(css(".tuner button:nth-child({column + 1}) {part}"))
}

// One part of each of the seven columns, from left to right.
fn boxes(tab: BrowserTab, part: Str) -> List<BoundingBox> {
  List.filled_by(7, column => box_of(tab, column, part))
}

fn is_near(one: F64, other: F64) -> Bool { (one - other).abs() < 0.5 }

test "the worst threshold hangs lowest, and the best reaches highest" {
  set_time_limit(120s)
  tab = open_limit(200, :decline)
  open_chart(tab)
  expect tab.texts(css(".tuner .net"))
    == ["−$98.8k", "−$92.6k", "−$46.8k", "−$2.9k", "$11.0k", "$14.7k", "$13.5k"]

  bars = boxes(tab, ".bar")
  (worst, best) = (bars[0], bars[5])
  expect bars.all(bar => bar.y >= best.y)
  expect bars[..4].all(bar => is_near(bar.y, bottom(best)))
  expect bars[4..].all(bar => is_near(bottom(bar), bottom(best)))
  expect 0.145 < best.height / worst.height < 0.155
}

data Chart { threshold: Threshold, action: Action, estimates: Estimates = Estimates {} }

// These are mixed, all gains, all losses, and then the longest figures and thresholds.
const charts = [
  Chart { threshold: 200, action: :decline },
  Chart { threshold: 800, action: :decline },
  Chart { threshold: 10, action: :decline },
  Chart { threshold: 200, action: :decline, estimates: Estimates { customer_dollars: 1_000_000 } },
  Chart { threshold: 1_000_000, action: :review },
]

fn open(chart: Chart) -> BrowserTab {
  tab = open_limit(chart.threshold, chart.action)
  tab.store(:local, "estimates", json.encode(chart.estimates))
  open_chart(tab)
  tab
}

test "each bar runs from the zero line to its net benefit, all on one scale" {
  set_time_limit(120s)
  chart = charts[each(0..charts.size)]
  cards = make_month(1)
  nets = nearby_thresholds(chart.threshold, :dollars).map(threshold => {
    rows = plain_report.rows_of([limit_rule(threshold, chart.action)], cards)
    F64(plain_report.net(rows, chart.estimates))
  })

  tab = open(chart)
  room = box_of(tab, 0, ".track")
  (highest, lowest) = ((nets + [0.0]).max() else 0.0, (nets + [0.0]).min() else 0.0)
  scale = room.height / (highest - lowest)
  zero = room.y + highest * scale
  for column, net in nets {
    if net == 0.0 { continue }
    bar = box_of(tab, column, ".bar")
    expect is_near(bar.y, zero - max(net, 0.0) * scale)
    expect is_near(bottom(bar), zero - min(net, 0.0) * scale)
  }

  expect boxes(tab, ".zero").all(line => is_near(line.y, zero))
}

test "each figure and threshold is on one line and clear of the rest, from a small phone up" {
  set_time_limit(120s)
  tab = open(charts[each(0..charts.size)])

  // The editor is narrowest on a phone, and again where it moves beside the results.
  for width in [360, 480, 600, 1_024, 1_280] {
    tab.resize(width, 800)
    wait(1s)
    (labels, plots) = (boxes(tab, ".net") + boxes(tab, ".threshold"), boxes(tab, ".track"))
    (caption, frame) =
      (tab.bounding_box(css(".tuner figcaption")), tab.bounding_box(css(".clause")))
    expect not tab.overflows_horizontally(css(".tuner .net, .tuner .threshold"))
    expect labels.all(label => 10.0 < label.height < 20.0)
    expect_apart(labels, frame, obstacles: plots + [caption], gap: 1.0)
  }
}
