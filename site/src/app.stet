import widgets/dialog
import widgets/tooltips
import ./inspection
import ./views/blueprint { Blueprint }
import ./views/desk { Desk }
import ./views/picker
import ./views/report { Report }
import ./views/roll { Roll }
import ./views/stack { Stack }

view Page() {
  <main class="game dark">
    <div class="left"><Desk/></div>
    <div class="site"><Stack/></div>
    <div class="right"><Roll/><Blueprint/></div>
    if inspection.has_report { <Report/> }
    if picker.is_open { <picker.Picker/> }
    <dialog.ConfirmDialog/>
    <tooltips.Tooltips/>
  </main>
}
