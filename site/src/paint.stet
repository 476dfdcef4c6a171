// Paints a feather, one barb at a time.
import browser
import ./blend { mix, ramp, scatter }
import ./color { Color }
import ./feather { Feather, seed_for }
import ./point { Point }
import ./pose { Barb, Curve, Pose }
import ./shaft { Spine }

const ivory = Color(0xf6ecd9)

// A barb's markings are looked up at this many points.
const mark_samples = 32

// The pen's canvas holds nothing else, and `hair` is the width of one of its pixels.
pub fn paint_feather(pen: CanvasRenderingContext2D, feather: Feather, pose: Pose, hair: F64) {
  // Hooked barbs are as wide as the space between them, so that they close into a sheet.
  width = 1.72 * feather.shaft.length / F64(pose.barbs.size)
  paint_shadow(pen, pose, width)
  for barb in pose.barbs {
    if barb.looseness > 0.25 and barb.number % 3 == 0 { paint_haze(pen, feather, barb, width) }
  }

  for barb in pose.barbs {
    color = (feather.dye.color_at(barb.place) * light_on(feather, barb)).css()
    if barb.looseness < 0.95 { paint_blade(pen, barb, color, width) }
    if barb.looseness > 0.25 { paint_wisp(pen, barb, color, width, hair) }
    if feather.dye.marking != :plain { paint_marks(pen, feather, barb, width) }
  }

  shade_along(pen, feather, pose.spine)
  paint_shaft(pen, feather, pose.spine)
}

// A faint shadow round the edge of the vanes sets a feather off from those beneath it.
fn paint_shadow(pen: CanvasRenderingContext2D, pose: Pose, width: F64) {
  pen.begin_path()
  var last = pose.spine.at(0)
  for barb in pose.barbs {
    if barb.looseness > 0.5 or barb.number % 4 != 0 { continue }
    edge = barb.curve.at(0.93)
    is_across_gap = edge.distance_to(last) > 8.0 * width
    if is_across_gap { pen.move_to(edge.x, edge.y) } else { line_to(pen, edge) }
    last = edge
  }

  pen.global_alpha = 0.09
  pen.stroke_style = "black"
  pen.line_join = :round
  for blur in [3.0, 6.0, 10.0] {
    pen.line_width = blur * width
    pen.stroke()
  }
}

// The soft body of the down, behind its wisps.
fn paint_haze(pen: CanvasRenderingContext2D, feather: Feather, barb: Barb, width: F64) {
  pen.global_alpha = 0.17 * barb.looseness
  pen.fill_style = (feather.dye.color_at(barb.place) * 0.9).css()
  fill_blade(pen, barb.curve, 5.5 * width)
}

fn paint_blade(pen: CanvasRenderingContext2D, barb: Barb, color: Str, width: F64) {
  pen.global_alpha = ramp(0.95, 0.3, barb.looseness)
  pen.fill_style = color
  fill_blade(pen, barb.curve, mix(1.05, 0.6, barb.looseness) * width)
}

// A downy barb is a few fine strands, which fray apart toward its tip. Lines of a single pixel are
// several times quicker to paint than wider ones.
fn paint_wisp(pen: CanvasRenderingContext2D, barb: Barb, color: Str, width: F64, hair: F64) {
  Curve { root, inner, outer, tip } = barb.curve
  pen.global_alpha = min(0.42 / hair, 0.9) * ramp(0.25, 0.8, barb.looseness)
  pen.stroke_style = color
  pen.line_width = 0.99 * hair
  for fray in [-1.0, -0.3, 0.3, 1.0] {
    aside = across(inner, tip) * (fray * width)
    pen.begin_path()
    pen.move_to(root.x, root.y)
    curve_to(
      pen,
      inner + aside * 0.3,
      outer + aside * 0.8,
      barb.curve.at(1.0 - 0.14 * fray * fray) + aside * 1.5,
    )
    pen.stroke()
  }
}

// Darkens the vanes toward the shaft, which makes them look cupped.
fn shade_along(pen: CanvasRenderingContext2D, feather: Feather, spine: Spine) {
  pen.global_composite_operation = :source_atop
  pen.global_alpha = 0.05
  pen.fill_style = (feather.dye.color_at(0.6) * 0.3).css()
  for share in [0.08, 0.16, 0.26, 0.38] {
    fill_taper(pen, spine, share * feather.barb_length(:right, 0.5))
  }

  pen.global_composite_operation = :source_over
}

// Strokes each run of one color along the barb.
fn paint_marks(pen: CanvasRenderingContext2D, feather: Feather, barb: Barb, width: F64) {
  marks = List.filled_by(
    mark_samples,
    i => feather.dye.mark_at(barb.place, (F64(i) + 0.5) / mark_samples),
  )
  pen.global_alpha = mix(1.0, 0.8, barb.looseness)
  var start = 0
  for end in 1..=mark_samples {
    if end < mark_samples and marks[end] == marks[start] { continue }
    if marks[start] is some(color) {
      pen.line_width = width * mix(1.2, 0.65, max(barb.looseness, F64(start) / mark_samples))
      pen.stroke_style = (color * light_on(feather, barb)).css()
      pen.begin_path()
      for i in start..end by 5 { line_to(pen, barb.curve.at(F64(i) / mark_samples)) }
      line_to(pen, barb.curve.at(F64(end) / mark_samples))
      pen.stroke()
    }

    start = end
  }
}

// A barb's sheen depends on which way it points, so gaps and ruffles catch the light.
fn light_on(feather: Feather, barb: Barb) -> F64 {
  sheen = (2.0 * (barb.curve.tip - barb.curve.root).angle() - 1.2).cos()
  grain = scatter(seed_for(feather.id, barb.side) + 6, barb.number)
  0.92 + 0.1 * sheen + mix(0.05, 0.16, barb.looseness) * grain
}

// Fills a sliver along a curve, which tapers to a point at its tip.
fn fill_blade(pen: CanvasRenderingContext2D, curve: Curve, width: F64) {
  Curve { root, inner, outer, tip } = curve
  near = across(root, outer) * (0.5 * width)
  far = across(inner, tip) * (0.75 * width)
  pen.begin_path()
  pen.move_to(root.x + near.x, root.y + near.y)
  curve_to(pen, inner + near, outer + far, tip)
  curve_to(pen, outer - far, inner - near, root - near)
  pen.fill()
}

fn curve_to(pen: CanvasRenderingContext2D, first: Point, second: Point, end: Point) {
  pen.bezier_curve_to(first.x, first.y, second.x, second.y, end.x, end.y)
}

// A step of one unit, at right angles to the line between two points.
fn across(from: Point, to: Point) -> Point {
  Point { x: from.y - to.y, y: to.x - from.x } / max(from.distance_to(to), 0.001)
}

fn paint_shaft(pen: CanvasRenderingContext2D, feather: Feather, spine: Spine) {
  radius = 0.16 * feather.shaft.length.sqrt()
  color = ivory.toward(feather.dye.color_at(0.3), 0.3)
  pen.global_alpha = 1
  pen.fill_style = (color * 0.55).css()
  fill_taper(pen, spine, radius)
  pen.fill_style = color.css()
  fill_taper(pen, spine, 0.6 * radius)
}

// The start of a stroke shows as a bare quill.
pub fn paint_stub(pen: CanvasRenderingContext2D, path: [Point]) {
  pen.stroke_style = ivory.css()
  pen.line_width = 3
  pen.begin_path()
  for point in path { line_to(pen, point) }
  pen.stroke()
}

// The shaft swells from its nib, and then thins all the way to the tip.
fn fill_taper(pen: CanvasRenderingContext2D, spine: Spine, radius: F64) {
  links = spine.points.size - 1
  edges = List.filled_by(links, i => {
    along = F64(i) / F64(links)
    girth = mix(0.3, 1.0, ramp(0.0, 0.05, along)) * mix(1.0, 0.12, along)
    across(spine.points[i], spine.points[i + 1]) * (radius * girth)
  })

  pen.begin_path()
  for i, edge in edges { line_to(pen, spine.points[i] + edge) }
  line_to(pen, spine.points[links])
  for i, edge in reverse edges { line_to(pen, spine.points[i] - edge) }
  pen.fill()
}

fn line_to(pen: CanvasRenderingContext2D, point: Point) { pen.line_to(point.x, point.y) }
