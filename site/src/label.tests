import test_tabs { css }
import ./hand { at, open_samples, point_at }

with test_tabs

test "the label describes the feather under the pointer" {
  tab = open_samples()
  point_at(tab, at(190, 180))
  expect tab.texts(css("aside h2")) == ["Ostrich plume"]
  expect tab.texts(css("#counts"))[0].starts_with("338 barbs")
  point_at(tab, at(-280, 215))
  expect tab.texts(css("aside h2")) == ["Sleek quill"]
  expect tab.texts(css("#counts"))[0].starts_with("314 barbs")
  tab.click("Clear the table")
  expect tab.count(css("aside")) == 0
}
