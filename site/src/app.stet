import widgets/tooltips
import ./dock { Dock }
import ./stage { Stage }
import ./top_bar { TopBar }

view Page() {
  <main class="studio dark">
    <TopBar/>
    <div class="stage"><Stage/></div>
    <Dock/>
    <tooltips.Tooltips/>
  </main>
}
