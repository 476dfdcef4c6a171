import random
import ./arrangement { Depth }
import ./gesture { Gesture, Tool }
import ./hand { at }
import ./samples { sample_design }
import ./shaft { Shaft }
import ./workbench {
  any_change, any_feather, any_line, design_of, drawn, ids_by_place, stroked, table_with,
}

expect Design.parse(json.encode(sample_design())) == sample_design()

test "a saved design that breaks a rule, or that can't be drawn, is refused" {
  text = json.encode(sample_design())
  (sound, damaged) = each(
    (`"roots":[0,`, `"roots":[999,`),
    (`"joints":[`, `"joints":["hooked",`),
    (`"headings":[`, `"headings":[0,`),
    (`"length":`, `"length":-`),
    (`"x":45`, `"x":99999945`),
    (`"id":2`, `"id":1`),
    (`"id":2`, `"id":9000000000000000000`),
  )
  expect text.contains(sound) and Design.parse(text.replace(sound, damaged)) is none
}

test "a saved design may have 24 feathers, but not 25" {
  feather = sample_design().feathers[0].value
  texts = List.filled_by(25, i => json.encode(Feather { ..feather, id: i + 1 }))
  expect Design.parse(`{"feathers":[` + texts[..24].join(",") + "]}")?.feathers.size == 24
  expect Design.parse(`{"feathers":[` + texts.join(",") + "]}") is none
}

test "whatever the tools make can be saved and read back" (seed: u32) {
  set_time_limit(2m)
  var rng = random.new(seed), design = table_with(any_feather(edit rng))
  for _ in 0..3 {
    start = (design.feathers.last() else break).shaft.spine().at(rng.float())
    line = any_line(edit rng).chunks(10).map(points => start + points[0])
    design = stroked(design, Tool.all[rng.below(Tool.all.size)], line)
  }

  expect Design.parse(json.encode(design)) == design
}

test "what the tools make of a design that's at a limit can be saved and read back" {
  quill = drawn([at(0, 0), at(300, 0)])
  feather = each(
    Feather { ..quill, id: 999_999_999 },
    Feather { ..quill, shaft: Shaft { ..quill.shaft, base: at(0, 9_999_990) } },
    Feather { ..quill, shaft: Shaft { ..quill.shaft, base: at(9_999_990, 0) } },
    Feather { ..quill, shaft: quill.shaft.turned_by(_ => 99_999.9) },
  )
  tip = feather.shaft.spine().at(1)
  line = [tip, tip + Point.toward(each(0.0, 1.5, 3.0, 4.5)) * 100]
  for tool in Tool.all {
    design = stroked(stroked(table_with(feather), tool, line), tool, line.reversed())
    expect Design.parse(json.encode(design)) == design
  }
}

// The samples' ids.
const swan = 1
const flamingo = 2
const pheasant = 3
const jay = 4
const peacock = 5

test "the first change keeps everything else as it stands, and Automatic forgets it" {
  design = sample_design().arranged(:send(flamingo, :aside))
  expect ids_by_place(design.arrangement()) == [[], [swan], [peacock, jay, pheasant], [flamingo]]
  expect design.arrangement().value_of(:length(:back)) == 50
  expect design.arrangement().value_of(:length(:middle)) == 39
  expect design.arranged(:automatic) == sample_design()
}

test "a change that's refused, or that changes nothing, leaves the fan automatic" {
  change = each(
    Change.set(:ribs(:front), 4),
    Change.set(:ribs(:front), 11),
    Change.send(pheasant, :tier(:front)),
    Change.move(peacock, :tier(:front), 0),
    Change.send(99, :aside),
  )
  expect sample_design().arranged(change) == sample_design()
}

test "only Draw, Copy and Pluck alter an arrangement" {
  design = sample_design().arranged(:send(peacock, :tier(:back)))
  on_pheasant = design.feathers[2].shaft.spine().at(0.9)
  tool = each(Tool.preen, :split, :bend, :move)
  after = stroked(design, tool, [on_pheasant, on_pheasant + at(60, 100)])
  expect after.feathers != design.feathers and after.by_hand == design.by_hand
}

test "a new feather takes nothing from the plucked one whose id it has" {
  var design = sample_design().arranged(:send(jay, :aside))
  design.remove(jay)
  design = stroked(design, :draw, [at(0, 0), at(300, 0)])
  expect design.has(jay)
    and ids_by_place(design.arrangement()) == [[flamingo], [swan], [peacock, pheasant, jay], []]
}

test "a stroke that starts as a quill and ends as a plume only adds ribs to Back" {
  design = sample_design().arranged(:set(:ribs(:front), 5)).arranged(:set(:ribs(:back), 1))
  var gesture = Gesture(design, :draw, :swan, at(0, 0), 0, 1)
  gesture.extend(at(80, 0), 20)
  expect gesture.design.arrangement().value_of(:ribs(:front)) == 7
  for i in 1..=60 {
    gesture.extend(at(80.0 + 10.0 * F64(i), 0), 20.0 + 80.0 * F64(i))
  }

  expect ids_by_place(gesture.design.arrangement())
    == [[flamingo, 6], [swan], [peacock, jay, pheasant], []]
  expect gesture.design.arrangement().value_of(:ribs(:front)) == 5
  expect gesture.design.arrangement().value_of(:ribs(:back)) == 3
}

fn with_copy(take design: Design, id: Int) -> Design {
  original = copy design.find(id) else panic("it's on the table")
  _ = design.add_copy(original.value, :ember)
  design
}

test "a copy lies on top and 40 to the right, in its own dye, and the fan stays automatic" {
  (before, after) = (sample_design(), with_copy(sample_design(), jay))
  original = before.feathers[3].value
  shaft = Shaft { ..original.shaft, base: at(-110, 295) }
  expect after.feathers[..5] == before.feathers and after.by_hand is none
  expect after.feathers[5].value == Feather { ..original, id: 6, dye: :ember, shaft }
}

test "a copy comes right after its original in any arrangement, and raises the ribs if it must" (
  seed: u32,
) {
  set_time_limit(2m)
  var rng = random.new(seed)
  var design = design_of(List.filled_by(1 + rng.below(23), _ => rng.float()))
  for _ in 0..rng.below(40) { design = design.arranged(any_change(edit rng, design)) }
  design = design.arranged(:set(:fans, 2))
  (original, added) = (1 + rng.below(design.feathers.size), design.feathers.size + 1)
  after = with_copy(design, original)
  expect ids_by_place(after.arrangement()) == ids_by_place(design.arrangement()).map(ids => {
    ids.flat_map(id => if id == original { [id, added] } else { [id] })
  })

  for depth in Depth.all {
    (tier, was) = (after.arrangement().tier(depth), design.arrangement().tier(depth))
    expect tier.rib_count == max(was.rib_count, 2 * tier.ids.size - 1)
    expect tier.spread == was.spread and tier.length == was.length
  }

  expect after.arrangement().fans == 2 and Design.parse(json.encode(after)) == after
}

test "a table takes a copy as its 24th feather, but not as its 25th" {
  full = with_copy(design_of(List.filled(23, 0.0)), 1)
  expect full.feathers.size == 24 and with_copy(full, 1) == full
}

test "an arrangement is saved, and a design from before there were any is automatic" {
  design = sample_design().arranged(:send(jay, :aside))
  expect Design.parse(json.encode(design)) == design
  expect Design.parse(`{"feathers":` + json.encode(design.feathers) + "}") == sample_design()
}

test "a saved arrangement that breaks a rule is refused" {
  text = json.encode(sample_design().arranged(:send(jay, :aside)))
  (sound, damaged) = each(
    (`"aside":[4]`, `"aside":[]`),
    (`"aside":[4]`, `"aside":[4,4]`),
    (`"aside":[4]`, `"aside":[4,6]`),
    (`"aside":[4]`, `"aside":[5]`),
    (`"aside":[4]`, `"aside":[6]`),
    (`[5,3],"rib_count":11`, `[5,3],"rib_count":2`),
    (`"rib_count":11`, `"rib_count":48`),
    (`"rib_count":11`, `"rib_count":7.5`),
    (`"spread":150`, `"spread":19`),
    (`"spread":150`, `"spread":181`),
    (`"length":39}`, `"length":14}`),
    (`"length":39}`, `"length":91}`),
    (`"fans":1`, `"fans":0`),
    (`"fans":1`, `"fans":100`),
    (`"middle":`, `"center":`),
  )
  expect text.contains(sound) and Design.parse(text.replace(sound, damaged)) is none
}
