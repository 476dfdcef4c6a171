// The Split tool, tried on the page.
import test_tabs { css }
import ./hand { Counts, at, counts, draw_quill, has_hole, open_studio, stroke }

with test_tabs

test "a split shows on the canvas and the label, and preening zips it up" {
  set_time_limit(2m)
  tab = open_studio()
  draw_quill(tab)
  whole = counts(tab)
  expect whole.gaps == 0 and not has_hole(tab)

  tab.click("Split")
  stroke(tab, [at(60, 42)])
  expect counts(tab) == Counts { barbs: 400, clumps: whole.clumps + 1, gaps: 1 } and has_hole(tab)
  expect tab.count(css("aside rect")) == whole.clumps + 1

  // The barb under the needle grows at about x = 15, which is barb 90 of 200.
  top_clump = css(`[aria-label="Clumps of the right vane"] rect:last-of-type`)
  expect 87 <= (tab.attribute(top_clump, "x")?.to_int() else 0) <= 94

  tab.click("Preen")
  stroke(tab, [at(-100, 20), at(200, 20)])
  expect counts(tab) == whole and not has_hole(tab)
}
