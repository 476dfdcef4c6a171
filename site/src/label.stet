// A label for the feather in hand, with its counts and a chart of its clumps.
import ./feather { Feather }
import ./vane { Vane }

pub view Label(feather: Feather) {
  <aside aria-label="The feather in hand">
    <h2>{feather.kind().label}</h2>
    <p id="counts">
      "{feather.barb_count()} barbs · {feather.clump_count()} clumps · "
      "{feather.gap_count().with_noun("gap", "gaps")}"
    </p>
    <Clumps vane={feather.left} name="Clumps of the left vane"/>
    <Clumps vane={feather.right} name="Clumps of the right vane"/>
    <div class="ends" aria-hidden="true"><span>"base"</span><span>"tip"</span></div>
  </aside>
}

// One bar for each clump. A unit across is one barb.
view Clumps(vane: Vane, name: Str) {
  <svg viewBox="0 0 {vane.barb_count()} 1" preserveAspectRatio="none" role="img" aria-label={name}>
    for clump in vane.clumps() key clump.start {
      <rect
        x={clump.start}
        width={F64(clump.end - clump.start) - 0.5}
        height="1"
        class.ruffled={vane.is_ruffled[clump.start..clump.end].all(is_ruffled => is_ruffled)}
      />
    }
  </svg>
}
