// The panel in which the fan is arranged.
import extra/sortable
import ./arrangement { places }
import ./buying { ToBuy }
import ./rows { Row }
import ./settings { Settings }
import ./studio

pub var is_open = true

pub fn fold_or_unfold() { @is_open = not @is_open }

pub view Panel() {
  live lists = places.map(place => studio.shown.feathers_in(place))
  live board = sortable.board(
    @lists,
    feather => feather.id,
    rows.name_of,
    on.move: studio.arrange(:move(value.id, places[value.to.list], value.to.index)),
  )

  <section id="panel" aria-labelledby="panel-title">
    <div class="title">
      <h2 id="panel-title">"Arrangement"</h2>
      <button
        class="plain pill"
        aria-pressed={studio.is_automatic}
        on.click={studio.arrange(:automatic)}
      >
        "Automatic"
      </button>
    </div>
    <div class="parts">
      for i, place in places key i {
        <div class="part" role="group" aria-label={rows.label_of(place)}>
          match place {
            :tier(depth) => <Settings
              heading={depth.label}
              settings={[:ribs(depth), :spread(depth), :length(depth)]}
            />
            :aside => <h3>"Aside"</h3>
          }
          <sortable.Column
            board={@board}
            class="feathers"
            index={i}
            label={rows.label_of(place)}
            by_handle_only={true}
          >
            view row(feather) { <Row feather={feather} place={place}/> }
          </sortable.Column>
        </div>
      }
      <div class="part" role="group" aria-label="To buy"><ToBuy/></div>
    </div>
  </section>
}
