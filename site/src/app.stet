import widgets/tooltips
import ./views/desk { Desk }
import ./views/roll { Roll }
import ./views/stack { Stack }

view Page() {
  <main class="game dark">
    <div class="left"><Desk/></div>
    <div class="site"><Stack/></div>
    <div class="right"><Roll/></div>
    <tooltips.Tooltips/>
  </main>
}
