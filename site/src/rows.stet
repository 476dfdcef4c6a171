// A feather's row in the panel.
import browser
import icons { Icon }
import ./arrangement { Place, places }
import ./design { Change }
import ./feather { Feather }
import ./paint { paint_feather }
import ./pose { resting_pose }
import ./studio

const picture_pixels = 144

pub fn label_of(place: Place) -> Str {
  match place {
    :tier(depth) => depth.label
    :aside => "Aside"
  }
}

pub fn name_of(feather: Frozen<Feather>) -> Text {
  "{feather.dye.label} {feather.kind().label.lower_ascii()}"
}

// A feather that changes its place is drawn afresh there, so the focus has to follow it.
fn arrange(change: Change, button: Str) {
  studio.arrange(change)
  Window.focus(button)
}

pub view Row(feather: Frozen<Feather>, place: Place) {
  live ids = copy studio.arrangement.ids_in(place)
  live index = @ids.find(feather.id) else 0

  <div class="feather" role="group" aria-label={name_of(feather)}>
    <Picture feather={feather}/>
    <p><b>{feather.dye.label}</b> " " <small>{feather.kind().label}</small></p>
    if place != :aside {
      <div class="steps">
        <button
          id="earlier-{feather.id}"
          class="plain"
          aria-label="Earlier"
          aria-disabled={@index == 0}
          on.click={
            if @index > 0 {
              arrange(:move(feather.id, place, @index - 1), "earlier-{feather.id}")
            }
          }
        >
          <Icon name={icons.arrow_up}/>
        </button>
        <button
          id="later-{feather.id}"
          class="plain"
          aria-label="Later"
          aria-disabled={@index == @ids.size - 1}
          on.click={arrange(:move(feather.id, place, @index + 1), "later-{feather.id}")}
        >
          <Icon name={icons.arrow_down}/>
        </button>
      </div>
    }
    <div class="places">
      for i, other in places key i {
        <button
          id="send-{feather.id}-{i}"
          class="plain"
          aria-pressed={other == place}
          on.click={
            if other != place { arrange(:send(feather.id, other), "send-{feather.id}-{i}") }
          }
        >
          {label_of(other)}
        </button>
      }
    </div>
  </div>
}

// The feather as it lies on the table.
view Picture(feather: Frozen<Feather>) {
  task paint_picture {
    restart on feather

    paint_in_turn(feather.id)
  }

  <canvas
    id="picture-{feather.id}"
    width={picture_pixels}
    height={picture_pixels}
    aria-hidden="true"
  ></canvas>
}

// One picture is painted in each frame, since a full table's would hold up the gathering fan.
action paint_in_turn(id: Int) {
  queue if running

  await next_draw()
  canvas = document.get_element_by_id("picture-{id}")?.as<HTMLCanvasElement>() else return
  feather = studio.shown.find(id) else return
  paint(canvas.get_context("2d") else return, feather.value)
  _ = await Window.next_frame()
}

fn paint(pen: CanvasRenderingContext2D, feather: Feather) {
  pose = resting_pose(feather)
  bounds = pose.bounds().padded(8)
  density = F64(picture_pixels) / max(bounds.size().x, bounds.size().y)
  shift = (bounds.low + bounds.high) * (-density / 2) + F64(picture_pixels) / 2
  pen.reset_transform()
  pen.clear_rect(0, 0, picture_pixels, picture_pixels)
  pen.set_transform(density, 0, 0, density, shift.x, shift.y)
  paint_feather(pen, feather, pose, 1.0 / density)
}
