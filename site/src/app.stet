import widgets/dialog
import widgets/shortcuts
import widgets/tooltips
import ./dialogs
import ./keys
import ./saving
import ./viewpoint
import ./views/blueprint { Blueprint }
import ./views/board { Board }
import ./views/desk { Desk }
import ./views/help { Help }
import ./views/picker { Picker }
import ./views/report { Report }
import ./views/roll { Roll }
import ./views/skyline { Skyline }
import ./views/stack { Stack }

// Every save of the game goes through the one function that checks whether this tab has missed
// another's. The choice of view has a slot of its own.
claim never uses Storage.set except [saving.save, viewpoint.choose]

view Page() {
  var listener = shortcuts.Listener()

  <main
    class="game dark"
    on.keydown={if @listener.press(event, keys.commands) is some(action) { keys.run(action) }}
  >
    <Skyline/>
    <div class="left"><Desk/></div>
    <div class="site" class.flat={viewpoint.shown == :plans}>
      match viewpoint.shown {
        :stack => <Stack/>
        :plans => <Board/>
      }
    </div>
    <div class="right"><Roll/><Blueprint/></div>
    if dialogs.showing == :report { <Report/> }
    if dialogs.showing == :all_towers { <Picker/> }
    if dialogs.showing == :help { <Help/> }
    <dialog.ConfirmDialog/>
    <tooltips.Tooltips/>
  </main>
}
