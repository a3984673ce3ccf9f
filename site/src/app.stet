import icons { Icon }
import widgets/toasts
import widgets/tooltips
import ./desk
import ./views/decide { Decide }

view Page() {
  <div class="shell">
    <header>
      <a class="brand" href="/"><Icon name={icons.merge}/>"Transfer Credit"</a>
      <div class="row">
        <button
          class="ghost icon"
          aria-label="Undo"
          data-tip="Undo"
          disabled={not desk.can_undo}
          on.click={desk.undo_change()}
        >
          <Icon name={icons.undo_2}/>
        </button>
        <button
          class="ghost icon"
          aria-label="Redo"
          data-tip="Redo"
          disabled={not desk.can_redo}
          on.click={desk.redo_change()}
        >
          <Icon name={icons.redo_2}/>
        </button>
      </div>
    </header>
    <Decide/>
    <toasts.ToastList/>
    <tooltips.Tooltips/>
  </div>
}
