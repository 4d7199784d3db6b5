// Follows the example in README.md.
import test_tabs { open_tab }
import ../app
import ../files/samples { file_of }
import ../month/source { MadeUpMonths, Months }
import ./file_page { download, load }
import ./sample_page { figures, set_field }

with test_tabs, Months = MadeUpMonths {}

test "counting only online shops spares Ben, and still stops the thief" {
  tab = open_tab("/")
  load(tab, file_of([
    "Ann,2026-03-07 14:00:00,1.00,Tunes,online,other,fraud",
    "Ann,2026-03-07 14:02:00,2.00,Arcade,online,other,fraud",
    "Ann,2026-03-07 14:04:00,3.00,Books,online,other,fraud",
    "Ann,2026-03-07 14:10:00,400.00,GadgetHut,online,luxury,fraud",
    "Ben,2026-03-07 09:00:00,7.00,Cafe,US,other,honest",
    "Ben,2026-03-07 09:03:00,8.00,Bakery,US,other,honest",
    "Ben,2026-03-07 09:06:00,9.00,Kiosk,US,other,honest",
    "Ben,2026-03-07 09:30:00,180.00,Sports,US,other,honest",
  ]))
  expect figures(tab) == ["$400", "1", "0.0", "$150"]

  tab.click("Edit Three small, then big")
  set_field(tab, 1, "scope", "online")
  tab.click("Save rule")
  expect figures(tab) == ["$400", "0", "1.0", "$385"]

  rows = download(tab).lines()[1..]
  expect rows.size == 8
    and rows.filter(row => not row.ends_with(",approved,")) == [
      "Ben,2026-03-07 09:30:00,180.00,Sports,US,other,honest,review_checked,Out of character",
      `Ann,2026-03-07 14:10:00,400.00,GadgetHut,online,luxury,fraud,declined,"Three small, then big; Out of character"`,
    ]
}
