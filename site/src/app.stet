import widgets/tabs
import widgets/toasts
import widgets/tooltips
import ./dancer
import ./dock { Dock }
import ./label { Label }
import ./stage { Stage }
import ./studio
import ./top_bar { TopBar }

view Page() {
  <main class="studio dark">
    <TopBar/>
    <tabs.Panel id="modes" class="stage">
      <Stage/>
      if dancer.mode == :feathers and studio.in_hand is some(feather) {
        <Label feather={feather.value}/>
      }
    </tabs.Panel>
    <Dock/>
    <toasts.ToastList/>
    <tooltips.Tooltips/>
  </main>
}
