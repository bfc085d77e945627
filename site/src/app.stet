import widgets/dialog
import widgets/shortcuts
import widgets/tooltips
import ./inspection
import ./state
import ./viewpoint
import ./views/blueprint { Blueprint }
import ./views/board { Board }
import ./views/desk { Desk }
import ./views/help
import ./views/picker
import ./views/report { Report }
import ./views/roll { Roll }
import ./views/skyline { Skyline }
import ./views/stack { Stack }

// Every save of the game goes through the one function that checks whether this tab has missed
// another's. The choice of view has a slot of its own.
claim never uses Storage.set except [state.save, viewpoint.choose]

view Page() {
  var listener = shortcuts.Listener()

  <main
    class="game dark"
    on.keydown={if @listener.press(event, help.commands) is some(action) { help.run(action) }}
  >
    <Skyline/>
    <div class="left"><Desk/></div>
    <div class="site" class.flat={viewpoint.shown == :plans}>
      match viewpoint.shown {
        :stack => <Stack/>
        :plans => <Board/>
      }
    </div>
    <div class="right"><Roll/><Blueprint/></div>
    // The report waits for any sheet that was opened during the walk.
    if inspection.has_report and not picker.is_open and not help.is_open { <Report/> }
    if picker.is_open { <picker.Picker/> }
    if help.is_open { <help.Help/> }
    <dialog.ConfirmDialog/>
    <tooltips.Tooltips/>
  </main>
}
