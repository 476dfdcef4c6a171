import widgets/tabs
import widgets/toasts
import widgets/tooltips
import ./dancer
import ./dock { Dock }
import ./keys
import ./label { Label }
import ./stage { Stage }
import ./studio
import ./top_bar { TopBar }

view Page() {
  <main class="studio dark" on.keydown={keys.press(event)}>
    <TopBar/>
    <tabs.Panel id="modes" class="stage">
      <Stage/>
      if dancer.mode == :feathers and studio.in_hand is some(feather) {
        <Label feather={feather.value}/>
      }
    </tabs.Panel>
    <Dock/>
    <keys.Help/>
    <toasts.ToastList/>
    <tooltips.Tooltips/>
  </main>
}
