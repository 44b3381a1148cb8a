// A backstage finder for a poetry slam team's next poem.
import icons { Icon }
import widgets/tooltips
import ./views/finder { Finder }

view Page() {
  <div class="backstage dark">
    <header class="masthead">
      <h1><Icon name={icons.mic_vocal}/>"The Next Slam Poem"</h1>
    </header>
    <main><Finder/></main>
    <tooltips.Tooltips/>
  </div>
}
