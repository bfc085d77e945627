// How the tower is shown. The choice is saved apart from the game, so that making it in one tab
// doesn't cost another its Undo, or its inspector's report.
import json { Json }
import storage
import ./attention
import ./inspection

pub table Viewpoint | label: Str {
  stack             | "Stack"
  plans             | "Plans"
}

Viewpoint is Json

live saved = storage.slot("view", Viewpoint.stack)

// The inspector's walk always plays in the stack.
pub live can_choose = inspection.visit is none
pub live shown: Viewpoint = if @can_choose { @saved.value } else { :stack }

pub fn choose(viewpoint: Viewpoint) {
  @saved.set(viewpoint)
  attention.scroll_to(attention.floor_id)
}
