import test_tabs { becomes_true, role }
import ./hand { draw_quill, open_studio }

test "the feathers and the fan are saved as different pictures" with test_tabs {
  set_time_limit(2m)
  tab = open_studio()
  expect tab.is_disabled("Save a picture")
  draw_quill(tab)
  tab.click("Save a picture")
  tab.click(role(:tab, "Fan"))
  tab.click("Save a picture")
  expect becomes_true(20s, () => tab.downloads().size == 2)
  files = tab.downloads()
  expect files.map(file => file.name) == ["plume-feathers.png", "plume-fan.png"]
  expect files[1].body.size > files[0].body.size

  // A PNG's header has its width and height.
  expect files.all(file => file.body.be32(16) == 2400 and file.body.be32(20) == 1600)
}
