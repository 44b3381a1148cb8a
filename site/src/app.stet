// A backstage finder for a poetry slam team's next poem.
import icons { Icon }
import widgets/dialog
import widgets/toasts
import widgets/tooltips
import ./state
import ./views/bout_screen { BoutScreen }

view Page() {
  <div class="backstage dark">
    <header class="masthead">
      <h1><Icon name={icons.mic_vocal}/>"The Next Slam Poem"</h1>
      <button class="ghost undo" disabled={not state.can_undo} on.click={state.undo_last_change()}>
        <Icon name={icons.undo_2}/>"Undo"
      </button>
    </header>
    <main><BoutScreen/></main>
    <dialog.ConfirmDialog/>
    <toasts.ToastList/>
    <tooltips.Tooltips/>
  </div>
}
