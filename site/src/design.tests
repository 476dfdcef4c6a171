import random
import ./gesture { Tool }
import ./hand { at }
import ./samples { sample_design }
import ./shaft { Shaft }
import ./workbench { any_feather, any_line, drawn, stroked, table_with }

expect Design.parse(json.encode(sample_design())) == sample_design()

test "a saved design that breaks a rule, or that can't be drawn, is refused" {
  text = json.encode(sample_design())
  (sound, damaged) = each(
    (`"roots":[0,`, `"roots":[999,`),
    (`"joints":[`, `"joints":["hooked",`),
    (`"headings":[`, `"headings":[0,`),
    (`"length":`, `"length":-`),
    (`"x":45`, `"x":99999945`),
    (`"id":2`, `"id":1`),
    (`"id":2`, `"id":9000000000000000000`),
  )
  expect text.contains(sound) and Design.parse(text.replace(sound, damaged)) is none
}

test "a saved design may have 24 feathers, but not 25" {
  feather = sample_design().feathers[0].value
  texts = List.filled_by(25, i => json.encode(Feather { ..feather, id: i + 1 }))
  expect Design.parse(`{"feathers":[` + texts[..24].join(",") + "]}")?.feathers.size == 24
  expect Design.parse(`{"feathers":[` + texts.join(",") + "]}") is none
}

test "whatever the tools make can be saved and read back" (seed: u32) {
  set_time_limit(2m)
  var rng = random.new(seed), design = table_with(any_feather(edit rng))
  for _ in 0..3 {
    start = (design.feathers.last() else break).shaft.spine().at(rng.float())
    line = any_line(edit rng).chunks(10).map(points => start + points[0])
    design = stroked(design, Tool.all[rng.below(Tool.all.size)], line)
  }

  expect Design.parse(json.encode(design)) == design
}

test "and so can what they make of a design that's at a limit" {
  quill = drawn([at(0, 0), at(300, 0)])
  feather = each(
    Feather { ..quill, id: 999_999_999 },
    Feather { ..quill, shaft: Shaft { ..quill.shaft, base: at(0, 9_999_990) } },
    Feather { ..quill, shaft: quill.shaft.turned_by(_ => 99_999.9) },
  )
  tip = feather.shaft.spine().at(1)
  line = [tip, tip + Point.toward(each(0.0, 1.5, 3.0, 4.5)) * 100]
  for tool in Tool.all {
    design = stroked(stroked(table_with(feather), tool, line), tool, line.reversed())
    expect Design.parse(json.encode(design)) == design
  }
}
