// A backstage finder for a poetry slam team's next poem.
import browser
import icons { Icon }
import site
import widgets/dialog
import widgets/tabs
import widgets/toasts
import widgets/tooltips
import ./model/bout { Bout }
import ./model/notebook { Notebook }
import ./model/team { Team }
import ./navigation { Screen }
import ./state
import ./unread
import ./views/bout_screen { BoutScreen }
import ./views/poems_screen { PoemsScreen }
import ./views/spotlight { EmptyStage }
import ./views/team_screen { TeamScreen }

// There may be no signal backstage, so the page keeps a copy of itself.
const config = site.Config { base: "./", offline: site.Offline { files: ["icon.svg"] } }

// No screen restores a backup that hasn't been checked.
claim before state.restore(_, backup) { backup.is_sound() }

// Nor does one delete a single poem or poet without looking at the set list.
claim never uses Team.remove_poem except [Notebook.delete_poem]
claim never uses Team.remove_poet except [Notebook.remove_poet]

// Or clear a set list without looking for a tournament that needs it.
claim never uses Bout.start_over except [Notebook.start_new_bout, Notebook.start_next_bout]

// Or take back a poem or mark a poet by an id alone, which may now be another's.
claim never uses Bout.take_back except [Notebook.take_back]
claim never uses Bout.set_present except [Notebook.set_present]

// Or discard a text that couldn't be read, unless the coach has said yes.
claim before unread.discard(_) { dialog.confirm returned true }

view Page() {
  <div class="backstage dark" id="top">
    <header class="masthead">
      <h1><Icon name={icons.mic_vocal}/>"The Next Slam Poem"</h1>
      <tabs.Tabs
        id="screens"
        class="screens"
        aria-label="Screens"
        items={Screen.all}
        selected={navigation.screen}
        on.select={navigation.go_to(value)}
      >
        view label(screen) { {screen.label} }
      </tabs.Tabs>
      <button class="ghost undo" disabled={not state.can_undo} on.click={state.undo_last_change()}>
        <Icon name={icons.undo_2}/>"Undo"
      </button>
    </header>
    <main>
      <Notices/>
      <tabs.Panel id="screens" class="screen">
        match navigation.screen {
          :bout if state.team.poems.is_empty() => <EmptyStage/>
          :bout => <BoutScreen/>
          :poems => <PoemsScreen/>
          :team => <TeamScreen/>
        }
      </tabs.Panel>
    </main>
    <dialog.ConfirmDialog/>
    <toasts.ToastList class="notices"/>
    <tooltips.Tooltips/>
  </div>
}

view Notices() {
  if unread.latest_text is some(text) { <Unreadable text={text}/> }
  if state.team.repeated_title() is some(title) {
    <p class="repeat alert warning" role="alert">
      "Two poems are titled “{title}”. Until you retitle or delete one, it may be offered twice, and a backup may not restore."
    </p>
  }
  if state.team.repeated_name() is some(name) {
    <p class="repeat alert warning" role="alert">
      "Two poets are named “{name}”. Until you rename or remove one, a backup may not restore."
    </p>
  }
  if state.is_sample {
    <p class="sample">
      "This is a sample team. "
      <span class="wide-only">"Tap a mood, and then a poem, to play out its bout. "</span>
      <button class="link" on.click={state.start_empty_team()}>"Start your own"</button>
    </p>
  }
}

view Unreadable(text: Str) {
  <div class="unreadable alert danger" role="alert">
    <p>
      <strong>"A team that was saved here can't be read."</strong>
      " Its text is kept until you discard it. If you have a backup, restore it under Team."
    </p>
    <div class="row">
      <button on.click={Files.download(File([text], "slam-team-unreadable.txt"))}>
        "Download the text"
      </button>
      <button on.click={state.discard_unread(text)}>"Discard the text"</button>
    </div>
  </div>
}
