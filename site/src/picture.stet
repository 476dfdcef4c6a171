// Saves the table or the fan as a large picture.
import browser
import widgets/toasts
import ./camera { Camera }
import ./dancer { Mode }
import ./design { Design }
import ./fan { extent_of }
import ./handle { paint_handle }
import ./layout { Grip, lay_out }
import ./point { Point }
import ./pose { Air }
import ./scene { Scene }
import ./sprite { new_pen }
import ./studio
import ./whirl { Whirl }

const size = Point { x: 2400, y: 1600 }

pub action save() {
  overlap if running

  name = "plume-{dancer.mode.name}.png"
  canvas = portrait_of(studio.shown, dancer.mode)
  match await canvas.blob("image/png") {
    some(png) => Files.download(File([png], name, type: "image/png"))
    none => toasts.show("This browser couldn't make the picture.", kind: :error)
  }
}

fn portrait_of(design: Design, mode: Mode) -> HTMLCanvasElement {
  pen = new_pen()
  pen.canvas.width = size.x
  pen.canvas.height = size.y
  pen.translate(size.x / 2, size.y / 2)
  paint_velvet(pen)

  camera = Camera(size * 0.92, design)
  grip = Grip(camera, extent_of(design), Whirl(), if mode == :fan { 1.0 } else { 0.0 })
  placements = lay_out(design, grip, Air {})
  pen.scale(camera.scale, camera.scale)
  Scene.at_rest(placements, camera.scale).draw(pen, placements)
  paint_handle(pen, grip)
  pen.canvas
}

fn paint_velvet(pen: CanvasRenderingContext2D) {
  velvet = pen.create_radial_gradient(0, 0, 0, 0, 0, size.length() / 2)
  velvet.add_color_stop(0, "#33203a")
  velvet.add_color_stop(1, "#140d17")
  pen.fill_style = velvet
  pen.fill_rect(-size.x / 2, -size.y / 2, size.x, size.y)
}
