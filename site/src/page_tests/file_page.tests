// Loads files into the page, and reads back what it makes of them.
import test_tabs { BrowserTab, css, wait }

pub fn load(tab: BrowserTab, contents: [u8], name: Str = "mine.csv") {
  tab.add_file(name, "text/csv", contents)
  tab.type(css("input[type=file]"), name)
  wait(100ms)
}

pub fn net(tab: BrowserTab) -> Text { tab.texts(css(".ledger .net .amount")).join("") }

pub fn summary(tab: BrowserTab) -> List<Text> { tab.texts(css(".masthead [role=status] > *")) }

pub fn refusal(tab: BrowserTab) -> List<Text> { tab.texts(css(".refusal :is(p, li)")) }

pub fn download(tab: BrowserTab) -> Text {
  tab.click("Download decisions")
  wait(200ms)
  (tab.downloads().last() else panic("nothing was downloaded")).text()
}

// Counts where any of these words show: on the screen, in labels and in tooltips.
pub fn mentions(tab: BrowserTab, words: [Str]) -> Int {
  words.sum(
    word => Int(tab.screen().contains(word))
      + tab.count(css("[aria-label*='{word}'], [data-tip*='{word}'], [title*='{word}']"))
  )
}
