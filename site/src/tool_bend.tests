// The Bend tool, tried on the page.
import test_tabs { wait }
import ./hand {
  Counts, at, counts, draw_quill, hold_along, in_even_moves, is_painted, open_studio, open_window,
  point_at, stroke, use_tool,
}
import ./samples { sample_design }

with test_tabs

test "a slight bend holds, and a tight one opens gaps that outlast it" {
  set_time_limit(2m)
  tab = open_studio()
  draw_quill(tab)
  tab.click("Bend")
  hold_along(tab, [at(255, 0), at(250, 50)])
  expect counts(tab).gaps == 0
  point_at(tab, at(60, 230))
  bent = counts(tab)
  wait(1500ms)
  expect bent.barbs == 400 and bent.gaps >= 3
  expect is_painted(tab, at(90, 170)) and not is_painted(tab, at(255, 0))
  point_at(tab, at(255, 0))
  tab.pointer_up()
  expect counts(tab) == bent
}

test "a drag that eases a preened crook reopens its gaps" {
  set_time_limit(2m)
  tab = open_window()
  spine = sample_design().feathers[3].shaft.spine()
  tab.click("Preen")
  stroke(tab, List.filled_by(41, i => spine.at(F64(i) / 40)))
  expect counts(tab) == Counts { barbs: 406, clumps: 19, gaps: 0 }
  use_tool(tab, "Bend", in_even_moves(at(268, 277), at(298, 227), 15))
  expect counts(tab) == Counts { barbs: 406, clumps: 24, gaps: 5 }
}
