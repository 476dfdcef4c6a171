import browser
import widgets/dialog
import widgets/tabs
import widgets/toasts
import widgets/tooltips
import ./dancer
import ./dock { Dock }
import ./keys
import ./label { Label }
import ./panel { Panel }
import ./presses
import ./stage { Stage }
import ./studio
import ./top_bar { TopBar }

// Clearing the table takes a yes, whichever handler does it.
claim before studio.clear() { dialog.confirm returned true }

view Page() {
  <main
    class="studio dark"
    class.unfolded={panel.is_open}
    on.keydown={keys.press(event)}
    on.mount={presses.listen(element)}
  >
    <TopBar/>
    <tabs.Panel id="modes" class="stage">
      <Stage/>
      if dancer.mode == :feathers and studio.in_hand is some(feather) {
        <Label feather={feather.value}/>
      }
    </tabs.Panel>
    <Dock/>
    if dancer.mode == :fan and panel.is_open { <Panel/> }
    <keys.Help/>
    <dialog.ConfirmDialog/>
    <toasts.ToastList/>
    <tooltips.Tooltips/>
  </main>
}
