// A backstage finder for a poetry slam team's next poem.
import icons { Icon }
import widgets/dialog
import widgets/tabs
import widgets/toasts
import widgets/tooltips
import ./navigation { Screen }
import ./state
import ./views/bout_screen { BoutScreen }
import ./views/poems_screen { PoemsScreen }
import ./views/team_screen { TeamScreen }

view Page() {
  <div class="backstage dark" id="top">
    <header class="masthead">
      <h1><Icon name={icons.mic_vocal}/>"The Next Slam Poem"</h1>
      <tabs.Tabs
        id="screens"
        class="screens"
        aria-label="Screens"
        items={Screen.all}
        selected={navigation.screen}
        on.select={navigation.go_to(value)}
      >
        view label(screen) { {screen.label} }
      </tabs.Tabs>
      <button class="ghost undo" disabled={not state.can_undo} on.click={state.undo_last_change()}>
        <Icon name={icons.undo_2}/>"Undo"
      </button>
    </header>
    <main>
      <tabs.Panel id="screens" class="screen">
        match navigation.screen {
          :bout => <BoutScreen/>
          :poems => <PoemsScreen/>
          :team => <TeamScreen/>
        }
      </tabs.Panel>
    </main>
    <dialog.ConfirmDialog/>
    <toasts.ToastList class="notices"/>
    <tooltips.Tooltips/>
  </div>
}
