// The Undo and Redo buttons at the top of the page.
import icons { Icon }
import ./store

pub view UndoButtons() {
  <button
    class="ghost icon"
    aria-label="Undo"
    data-tip="Undo"
    disabled={not store.can_undo}
    on.click={store.step_back()}
  >
    <Icon name={icons.undo_2}/>
  </button>
  <button
    class="ghost icon"
    aria-label="Redo"
    data-tip="Redo"
    disabled={not store.can_redo}
    on.click={store.step_forward()}
  >
    <Icon name={icons.redo_2}/>
  </button>
}
