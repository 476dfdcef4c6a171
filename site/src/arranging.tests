// Helpers for page tests of the fan's panel.
import test_tabs { BrowserTab, css, role }
import ./hand { open_samples }

// The Fan view of the five samples. These tests read the panel, and need few frames.
pub fn open_panel() -> BrowserTab {
  tab = open_samples()
  tab.set_frame_rate(1)
  tab.click(role(:tab, "Fan"))
  tab
}

pub fn enter(tab: BrowserTab, field: Str, text: Str) {
  tab.type(role(:field, field), text)
  tab.press("enter")
}

// A tier's ribs, spread and length.
pub fn settings(tab: BrowserTab, tier: Str) -> Text {
  ["ribs", "spread", "length"].map(name => tab.value("{tier} {name}")).join(" ")
}

pub fn is_automatic(tab: BrowserTab) -> Bool {
  tab.attribute("Automatic", "aria-pressed") == "true"
}

pub fn refusals(tab: BrowserTab) -> List<Text> {
  tab.texts(css("#panel [role=alert]")).filter(text => not text.is_empty())
}
