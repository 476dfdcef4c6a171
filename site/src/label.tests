import json
import test_tabs { css }
import ./hand { at, clear_table, open_samples, point_at }
import ./shaft { Shaft }
import ./vane { Joint }
import ./workbench { table_with }

with test_tabs

test "the label describes the feather under the pointer" {
  tab = open_samples()
  point_at(tab, at(190, 180))
  expect tab.texts(css("aside h2")) == ["Ostrich plume"]
  expect tab.texts(css("#counts"))[0].starts_with("338 barbs")
  point_at(tab, at(-280, 215))
  expect tab.texts(css("aside h2")) == ["Sleek quill"]
  expect tab.texts(css("#counts"))[0].starts_with("314 barbs")
  clear_table(tab)
  expect tab.count(css("aside")) == 0
}

test "the label counts gaps but not down, and charts each clump of each vane" {
  var left = Vane(), right = Vane()
  for joint in [Joint.loose, :hooked, :hooked, :gap, :hooked] { left.sprout(1, joint) }
  for joint in [Joint.hooked, :loose, :loose] { right.sprout(1, joint) }
  for barb in [1, 4, 5] { left.ruffle(barb) }
  shaft = Shaft.through([at(0, 0), at(100, 0)])
  feather = Feather { id: 1, dye: :swan, softness: 0, shaft, left, right }
  tab = open_samples()
  tab.store(:local, "design", json.encode(table_with(feather)))
  expect tab.texts(css("#counts")) == ["10 barbs · 6 clumps · 1 gap"]

  // Each bar is its start, its width, and whether all of it is ruffled.
  bars = ["left", "right"].map(side => {
    chart = `[aria-label="Clumps of the ` + side + ` vane"] rect`
    List.filled_by(tab.count(css(chart)), i => {
      bar = "{chart}:nth-of-type({i + 1})"
      (x, width) = (tab.attribute(css(bar), "x"), tab.attribute(css(bar), "width"))
      (x?.to_float() else -1.0, width?.to_float() else -1.0, tab.count(css("{bar}.ruffled")) == 1)
    })
  })

  expect bars[0] == [(0.0, 0.5, false), (1.0, 2.5, false), (4.0, 1.5, true)]
  expect bars[1] == [(0.0, 1.5, false), (2.0, 0.5, false), (3.0, 0.5, false)]
}
