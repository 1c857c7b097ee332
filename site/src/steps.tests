// What the page tests do and read again and again.
import test_tabs { BrowserTab, css }

pub fn open_entry(tab: BrowserTab, words: Str) { tab.click(css(".entry > button", showing: words)) }

pub fn years(tab: BrowserTab) -> List<Text> { tab.texts(css(".entry .date b")) }
