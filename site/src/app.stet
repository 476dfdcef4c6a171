import widgets/toasts
import widgets/tooltips
import ./dock { Dock }
import ./label { Label }
import ./stage { Stage }
import ./studio
import ./top_bar { TopBar }

view Page() {
  <main class="studio dark">
    <TopBar/>
    <div class="stage">
      <Stage/>
      if studio.in_hand is some(feather) { <Label feather={feather.value}/> }
    </div>
    <Dock/>
    <toasts.ToastList/>
    <tooltips.Tooltips/>
  </main>
}
