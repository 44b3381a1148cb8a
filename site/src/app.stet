// A backstage finder for a poetry slam team's next poem.
import icons { Icon }
import widgets/toasts
import widgets/tooltips
import ./views/bout_screen { BoutScreen }

view Page() {
  <div class="backstage dark">
    <header class="masthead">
      <h1><Icon name={icons.mic_vocal}/>"The Next Slam Poem"</h1>
    </header>
    <main><BoutScreen/></main>
    <toasts.ToastList/>
    <tooltips.Tooltips/>
  </div>
}
