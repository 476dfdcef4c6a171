// The panel in which the fan is arranged.
import ./arrangement { Depth }
import ./settings { Settings }
import ./studio

pub var is_open = true

pub fn fold_or_unfold() { @is_open = not @is_open }

pub view Panel() {
  <section id="panel" aria-labelledby="panel-title">
    <div class="title">
      <h2 id="panel-title">"Arrangement"</h2>
      <button
        class="plain pill"
        aria-pressed={studio.is_automatic}
        on.click={studio.arrange(:automatic)}
      >
        "Automatic"
      </button>
    </div>
    <div class="parts">
      for depth in Depth.all {
        <div class="part" role="group" aria-label={depth.label}>
          <Settings
            heading={depth.label}
            settings={[:ribs(depth), :spread(depth), :length(depth)]}
          />
        </div>
      }
    </div>
  </section>
}
