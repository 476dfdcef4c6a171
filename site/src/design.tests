import ./samples { sample_design }

expect Design.parse(json.encode(sample_design())) == sample_design()

test "a saved design that breaks a rule, or that can't be drawn, is refused" {
  text = json.encode(sample_design())
  (sound, damaged) = each(
    (`"roots":[0,`, `"roots":[999,`),
    (`"joints":[`, `"joints":["hooked",`),
    (`"headings":[`, `"headings":[0,`),
    (`"length":`, `"length":-`),
    (`"x":45`, `"x":99999945`),
    (`"id":2`, `"id":1`),
    (`"id":2`, `"id":9000000000000000000`),
  )
  expect text.contains(sound) and Design.parse(text.replace(sound, damaged)) is none
}

test "a saved design may have 24 feathers, but not 25" {
  feather = sample_design().feathers[0].value
  texts = List.filled_by(25, i => json.encode(Feather { ..feather, id: i + 1 }))
  expect Design.parse(`{"feathers":[` + texts[..24].join(",") + "]}")?.feathers.size == 24
  expect Design.parse(`{"feathers":[` + texts.join(",") + "]}") is none
}
