// A gesture is all that happens between pressing and letting go. It works on its own copy of the
// design, so one that's interrupted can simply be dropped.
import ./design { Design, can_be_drawn }
import ./dye { Dye }
import ./feather { Feather }
import ./jobs {
  bends_add_up, has_bent, has_copied, has_drawn, has_moved, has_plucked, has_preened, has_split,
}
import ./point { Point }
import ./preening { split_at }
import ./slip { Slip }
import ./stroke { Stroke }
import ./tremble

// A tool acts each time that the hand has moved by its `stride`. So a tremor doesn't set a stroke's
// direction, and the needle leaves clumps between its gaps.
pub table Tool | label: Str | stride: F64 {
  draw         | "Draw"     | 2.0
  preen        | "Preen"    | 6.0
  split        | "Split"    | 30.0
  bend         | "Bend"     | 2.0
  move         | "Move"     | 1.0
  copy         | "Copy"     | 1.0
  pluck        | "Pluck"    | 1.0
}

// `subject` is the id of the feather that's being worked on, and `held` is the one that was under
// the press, as it was then. `before` is the whole table as it was then. `pixel` is how many units
// a pixel of the window covers, since a hand is as unsteady however far the view has drawn back.
// Only Draw has a `stroke`, and only Preen has `slips`, one for each feather.
pub type Gesture {
  pub readonly design: Design,
  pub readonly subject: Int?,
  pub readonly tool: Tool,
  dye: Dye,
  stroke: Stroke?,
  slips: List<Slip>,
  held: Frozen<Feather>?,
  start: Point,
  last: Point,
  before: Design,
  pixel: F64,
}
  // However long a gesture goes on, its tool does nothing but its own job.
  claim match @tool {
    :draw => @subject is some(id) and has_drawn(@before, @design, id)
    :preen => has_preened(@before, @design)
    :split => has_split(@before, @design)
    :bend => has_bent(@before, @design, @held?.id)
    :move => has_moved(@before, @design, @held?.id)
    :copy => has_copied(@before, @design, @held, @dye)
    :pluck => has_plucked(@before, @design, @held?.id)
  }
  // Only a feather that's drawn, copied or plucked alters an arrangement.
  claim @tool is :draw | :copy | :pluck or identical(@design.by_hand, @before.by_hand)
  // A drawing changes nothing while the hand has stayed on the spot, however long that goes on.
  claim @tool != :draw or @has_left_spot() or identical(@design, @before)
  claim if @stroke is some(stroke) {
    identical(stroke.start, @start) and identical(stroke.pixel, @pixel)
  }
  claim if @held is some(held) {
    any feather in @before.feathers { identical(feather, held) }
  }

spec fn Gesture.has_left_spot(self) -> Bool { @stroke is some(stroke) and stroke.has_left_spot }

pub fn Gesture.new(
  design: Design,
  tool: Tool,
  dye: Dye,
  at: Point,
  time: F64,
  pixel: F64,
) -> Gesture {
  proved require tool != :draw or not design.is_full()
  claim identical(result.before, design) and result.tool == tool
  claim identical(result.held, design.feather_at(at)) and result.dye == dye
  claim identical(result.start, at) and identical(result.pixel, pixel)
  claim not result.has_left_spot()

  held = design.feather_at(at)
  var subject = if tool == :draw { some(design.next_id()) } else { held?.id }
  var pressed = copy design
  if tool == :copy and held is some(original) { subject = pressed.add_copy(original.value, dye) }
  if tool == :pluck and subject is some(id) { pressed.remove(id) }
  var gesture = Gesture {
    design: pressed,
    subject,
    tool,
    dye,
    stroke: if tool == :draw { Stroke(at, time, pixel) } else { none },
    slips: if tool == :preen { design.feathers.map(it => Slip(it.shaft, at, pixel)) } else { [] },
    held,
    start: at,
    last: at,
    before: design,
    pixel,
  }

  if tool == :split { gesture.split(at) }
  gesture
}

pub fn Gesture.extend(edit self, to: Point, time: F64) {
  claim identical(@before, old @before) and identical(@held, old @held) and @tool == old @tool
  claim @dye == old @dye and identical(@start, old @start) and identical(@pixel, old @pixel)
  claim if @has_left_spot() {
    (old self).has_left_spot() or @start.distance_to(to) / @pixel > 32.0
  }

  // A gap that opens in the middle of a drag stays open too.
  claim if @tool == :bend { has_bent(old @design, @design, @held?.id) }

  if edit @stroke is some(stroke) { stroke.notice(to) }
  if @last.distance_to(to) < @stride() { return }
  match @tool {
    :draw => @draw(to, time)
    :preen => @preen(to)
    :split => @split(to)
    :bend => @bend(to)
    :move => @move(to)
    :copy | :pluck => {}
  }

  @last = to
}

// On a large screen a stride is many pixels, and mustn't hide where the hand rested or turned.
fn Gesture.stride(self) -> F64 {
  match @tool {
    :draw => min(@tool.stride, tremble.longest_stride_pixels * @pixel)
    :preen => min(@tool.stride, slip.longest_stride_pixels * @pixel)
    else => @tool.stride
  }
}

// The path of a drawing that's still too short to grow a feather.
pub fn Gesture.stub(self) -> List<Point> {
  stroke = @stroke else return []
  if @subject is some(id) and not @design.has(id) { stroke.path() } else { [] }
}

// The feather grows afresh at each move, since its length and its softness are still changing.
fn Gesture.draw(edit self, to: Point, time: F64) {
  proved require @tool == :draw

  id = @subject else panic("a drawing has an id from the start")
  edit stroke = @stroke else panic("a drawing has a stroke from the start")
  stroke.extend(to, time)
  shaft = stroke.shaft() else return
  feather = Feather.grow(id, shaft, stroke.softness(), dye: @dye)
  if not can_be_drawn(feather) { return }

  // Its kind may have changed too, and a tier that it only passed through mustn't keep more ribs.
  @design = @before
  @design.put(feather)
}

fn Gesture.preen(edit self, to: Point) {
  proved require @tool == :preen

  if @design.feather_at(to) is some(touched) { @subject = touched.id }
  @design = @design.preened(edit @slips, @last, to)
}

fn Gesture.split(edit self, at: Point) {
  proved require @tool == :split

  var feather = (@design.feather_at(at) else return).into_owned()
  @subject = feather.id
  split_at(edit feather, at)
  @design.put(feather)
}

fn Gesture.bend(edit self, to: Point) {
  proved require @tool == :bend
  claim has_bent(old @design, @design, @held?.id)

  held = @held else return
  spine = held.shaft.spine()

  // The bare base is too stiff to bend by itself.
  along = max(spine.nearest(@start), 0.35)
  var feather = (@design.find(held.id) else panic("a held feather is on the table")).into_owned()
  feather.bend(held.shaft.pulled(along, spine.at(along) + (to - @start)))
  if not can_be_drawn(feather) { return }
  @design.put(feather)
  proof bends_add_up(@before, old @design, @design, held.id)
}

// A feather that's picked up is put down on top of the others.
fn Gesture.move(edit self, to: Point) {
  proved require @tool == :move

  var feather = copy (@held else return).value
  feather.shaft.base += to - @start
  if not can_be_drawn(feather) { return }
  @design.put_on_top(feather)
}
