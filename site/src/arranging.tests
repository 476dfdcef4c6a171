// Helpers for page tests of the fan's panel.
import test_tabs { BrowserTab, css, in_row, role }
import ./arrangement { Depth }
import ./design { Design }
import ./feather { Feather }
import ./hand { open_samples }
import ./samples { sample_design }

// The Fan view of the five samples. These tests read the panel, and need few frames.
pub fn open_panel() -> BrowserTab {
  tab = open_samples()
  tab.set_frame_rate(1)
  tab.click(role(:tab, "Fan"))
  tab
}

pub fn enter(tab: BrowserTab, field: Str, text: Str) {
  tab.type(role(:field, field), text)
  tab.press("enter")
}

// A tier's ribs, spread and length.
pub fn settings(tab: BrowserTab, tier: Str) -> Text {
  ["ribs", "spread", "length"].map(name => tab.value("{tier} {name}")).join(" ")
}

pub fn is_automatic(tab: BrowserTab) -> Bool {
  tab.attribute("Automatic", "aria-pressed") == "true"
}

pub fn refusals(tab: BrowserTab) -> List<Text> {
  tab.texts(css("#panel .refusal")).filter(text => not text.is_empty())
}

// The dyes in Back, Middle, Front and Aside, in their order, with a dash for none.
pub fn dyes(tab: BrowserTab) -> Text {
  lists = ["Back", "Middle", "Front", "Aside"].map(place => {
    tab.texts(css(".part[aria-label={place}] .feather b")).join(", ")
  })

  lists.map(list => if list.is_empty() { "-" } else { list }).join(" | ")
}

// Presses a button of the feather that has this dye.
pub fn send(tab: BrowserTab, dye: Str, button: Str) { tab.click(in_row(dye, button)) }

pub fn listed(tab: BrowserTab) -> List<Text> { tab.texts(css("#panel tbody tr")) }

pub fn total(tab: BrowserTab) -> Text { tab.texts(css("#total")).join("") }

// A full table of the samples over again, with 8 in each tier and every setting at its most.
pub fn largest_fan() -> Design {
  var design = Design()
  samples = sample_design().feathers
  for i in 0..24 { design.put(Feather { ..samples[i % 5].value, id: i + 1 }) }
  for i in 0..24 {
    design = design.arranged(:send(i + 1, :tier(Depth.all[i / 8])))
  }

  for depth in Depth.all {
    design = design.arranged(:set(:ribs(depth), 47))
    design = design.arranged(:set(:spread(depth), 180))
    design = design.arranged(:set(:length(depth), 90))
  }

  design
}

// Takes some steps in the Feathers view, and comes back.
pub fn on_table(tab: BrowserTab, steps: fn()) {
  tab.click(role(:tab, "Feathers"))
  steps()
  tab.click(role(:tab, "Fan"))
}
