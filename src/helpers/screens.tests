// What a writer does on the Write and Find screens.
import test_tabs { BrowserTab, css }

// Picks the first name that's offered for this text.
pub fn pick(tab: BrowserTab, typed: Str) {
  tab.type("Place", typed)
  tab.press_in("Place", "enter")
}

// The phrase that Write gives, and its reason.
pub fn answer(tab: BrowserTab) -> Text { tab.texts(css(".headline, .reason")).join(" | ") }

// The names on the cards that Find shows for this text.
pub fn find(tab: BrowserTab, typed: Str) -> List<Text> {
  tab.type("The form that you found", typed)
  tab.texts(css(".sources h2"))
}
