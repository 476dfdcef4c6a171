import json
import test_tabs { BrowserTab, TestColor, becomes_true, role, wait }
import ./arranging { largest_fan, open_panel, send }
import ./hand { at, color_at, draw_quill, open_studio, stroke }
import ./png { Png }

test "the feathers and the fan are saved as different pictures" with test_tabs {
  set_time_limit(2m)
  tab = open_studio()
  expect tab.is_disabled("Save a picture")
  draw_quill(tab)
  tab.click("Save a picture")
  tab.click(role(:tab, "Fan"))
  tab.click("Save a picture")
  expect becomes_true(20s, () => tab.downloads().size == 2)
  files = tab.downloads()
  expect files.map(file => file.name) == ["plume-feathers.png", "plume-fan.png"]
  expect files[1].body.size > files[0].body.size

  // A PNG's header has its width and height.
  expect files.all(file => file.body.be32(16) == 2400 and file.body.be32(20) == 1600)
}

fn saved_picture(tab: BrowserTab) -> Png {
  tab.click("Save a picture")
  expect becomes_true(20s, () => tab.downloads().size == 1)
  Png.read(tab.downloads()[0].body)
}

// A design that fits on the table is saved at 2.3 pixels to a unit.
fn pictured_at(picture: Png, point: Point) -> TestColor {
  pixel = at(1200, 800) + point * 2.3
  picture.color_at(pixel.x.to_int_clamped(), pixel.y.to_int_clamped())
}

fn is_velvet(color: TestColor) -> Bool { color.a == 255 and color.g < color.r <= color.b < 60 }

test "a picture shows a feather on velvet, in its dye and with its gap" with test_tabs {
  set_time_limit(2m)
  tab = open_studio()
  tab.click("Ember")
  draw_quill(tab)
  tab.click("Split")
  stroke(tab, [at(60, 42)])

  // This doesn't wait for the barbs to unfurl on the page, and the picture mustn't either.
  picture = saved_picture(tab)
  wait(2s)
  for point in [at(-90, 15), at(50, -25), at(230, 12)] {
    (saved, shown) = (pictured_at(picture, point), color_at(tab, point))
    expect saved.r > 150 and (saved.r - shown.r).abs() < 25 and (saved.g - shown.g).abs() < 25
  }

  bare = [at(-520, -345), at(520, 345), at(-240, 20), at(50, -80), at(50, 80), at(0, 166)]
  expect bare.all(point => is_velvet(pictured_at(picture, point)))
  across = List.filled_by(30, i => 45.0 + F64(i))
  expect across.any(x => is_velvet(pictured_at(picture, at(x, 42))))
  expect not across.any(x => is_velvet(pictured_at(picture, at(x, -30))))
}

test "a picture of a whirling fan shows it upright, with its handle" with test_tabs {
  set_time_limit(2m)
  tab = open_studio()
  draw_quill(tab)
  tab.click(role(:tab, "Fan"))
  tab.click("Whirl")
  wait(300ms)
  picture = saved_picture(tab)
  feathered = [at(20, -200), at(250, 60), at(-250, 60)]
  expect feathered.all(point => pictured_at(picture, point).r > 150)
  expect [at(-80, 250), at(80, 250), at(0, -320)].all(
    point => is_velvet(pictured_at(picture, point))
  )
  (jewel, stem) = (pictured_at(picture, at(0, 166)), pictured_at(picture, at(0, 250)))
  expect jewel.r > 150 and jewel.g < jewel.b
  expect stem.r > stem.g > stem.b > 100
}

test "a picture shows the fan as it's arranged" with test_tabs {
  set_time_limit(2m)
  tab = open_panel()
  for dye in ["Flamingo", "Peacock", "Blue jay", "Pheasant"] { send(tab, dye, "Aside") }
  picture = saved_picture(tab)
  (swan, flamingo) = (at(5, -50), at(5, -240))
  expect pictured_at(picture, swan).b > 150 and is_velvet(pictured_at(picture, flamingo))
}

test "the largest fan is whole in its picture" with test_tabs {
  set_time_limit(5m)
  tab = open_panel()
  tab.store(:local, "design", json.encode(largest_fan()))
  picture = saved_picture(tab)
  for x in 0..2400 {
    expect [40, 1560].all(y => is_velvet(picture.color_at(x, y)))
  }

  for y in 0..1600 {
    expect [40, 2360].all(x => is_velvet(picture.color_at(x, y)))
  }

  expect not [(400, 1100), (1200, 450), (2000, 1100)].any(
    ((x, y)) => is_velvet(picture.color_at(x, y))
  )
}
