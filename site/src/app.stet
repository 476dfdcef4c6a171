import widgets/tooltips
import ./dock { Dock }
import ./stage { Stage }
import ./studio

view Page() {
  <main class="studio dark">
    <header>
      <hgroup>
        <h1>"The Plume Brush"</h1>
        <p id="totals">
          "{studio.shown.feathers.size.with_noun("feather", "feathers")} · "
          "{studio.shown.barb_count().with_commas()} barbs"
        </p>
      </hgroup>
    </header>
    <div class="stage"><Stage/></div>
    <Dock/>
    <tooltips.Tooltips/>
  </main>
}
