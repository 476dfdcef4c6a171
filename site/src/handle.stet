// Paints the fan's handle: a gilt scallop with a jewel, on a short stem.
import browser
import math { tau }
import ./layout { Grip }

const outline = "#5c3a14"

pub fn paint_handle(pen: CanvasRenderingContext2D, grip: Grip) {
  if grip.gathered == 0.0 { return }
  pen.save()
  pen.global_alpha = grip.gathered
  pen.translate(grip.pivot.x, grip.pivot.y)
  pen.rotate(grip.angle)
  pen.scale(grip.scale, grip.scale)
  pen.stroke_style = outline
  paint_petal(pen, tau / 2, 135)
  for slot in reverse 0..=4 {
    for side in [-1.0, 1.0] {
      paint_petal(pen, side * 0.33 * F64(slot), 86.0 - 3.0 * F64(slot))
    }
  }

  paint_bead(pen, 21, "#fbe9b4", "#a87424")
  paint_bead(pen, 14, "#ff8fa8", "#7a0c2e")
  pen.restore()
}

fn paint_petal(pen: CanvasRenderingContext2D, angle: F64, length: F64) {
  gilt = pen.create_linear_gradient(-13, 0, 13, 0)
  gilt.add_color_stop(0, "#a87424")
  gilt.add_color_stop(0.4, "#fbe9b4")
  gilt.add_color_stop(1, "#96631c")
  pen.rotate(angle)
  pen.fill_style = gilt
  pen.begin_path()
  pen.move_to(-3, 0)
  pen.arc(0, 12.0 - length, 12, tau / 2, tau)
  pen.line_to(3, 0)
  pen.fill()
  pen.stroke()
  pen.rotate(-angle)
}

fn paint_bead(pen: CanvasRenderingContext2D, radius: F64, light: Str, dark: Str) {
  glow = pen.create_radial_gradient(-0.3 * radius, -0.4 * radius, 1, 0, 0, radius)
  glow.add_color_stop(0, light)
  glow.add_color_stop(1, dark)
  pen.fill_style = glow
  pen.begin_path()
  pen.arc(0, 0, radius, 0, tau)
  pen.fill()
  pen.stroke()
}
