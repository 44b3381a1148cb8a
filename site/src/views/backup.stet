// Moves the notebook in and out of this browser.
import browser
import icons { Icon }
import json
import uploads
import widgets/dialog
import ../model/notebook { BadBackup, Forgotten, Notebook }
import ../state
import ./forms { Problem }

// A backup that has passed its checks, and is waiting for the coach's answer.
type Chosen { backup: Notebook }
  claim @backup.is_sound()

pub view Backup() {
  var chosen: Chosen? = none
  var problem: Text? = none

  fn download() {
    Files.download(File([json.encode(state.notebook)], "slam-team.json"))
  }

  action choose(file: File) {
    skip if running

    text = await Files.read_text(file)
    backup = Notebook.from_backup(text else fail BadBackup.unreadable) catch fault {
      @problem = "{fault.message} Nothing was changed."
      return
    }

    @problem = none
    @chosen = Chosen { backup }
  }

  <section class="stack">
    <hgroup>
      <h2>"Take it with you"</h2>
      <p>
        "All of this is saved in this browser alone. Keep a backup, or restore one on the phone that you take backstage."
      </p>
    </hgroup>
    <div class="row">
      <button on.click={download()}><Icon name={icons.download}/>"Download a backup"</button>
      <uploads.FileButton
        accept=".json"
        multiple={false}
        on.files={for file in value { choose(file) }}
      >
        <Icon name={icons.upload}/>"Restore a backup"
      </uploads.FileButton>
      <button class="ghost end" on.click={state.start_empty_team()}>"Start an empty team"</button>
    </div>
    <Problem message={@problem}/>
    if @chosen is some(chosen) {
      <RestoreDialog
        chosen={chosen}
        forgotten={state.notebook.forgotten_by(chosen.backup)}
        on.close={@chosen = none}
      />
    }
  </section>
}

// `forgotten` is a parameter so that `restore` passes on the warning as it was last drawn.
view RestoreDialog(chosen: Chosen, forgotten: Forgotten, on.close) {
  var problem: Text? = none
  live poets = chosen.backup.team.poets.size.with_noun("poet", "poets")
  live poems = chosen.backup.team.poems.size.with_noun("poem", "poems")
  live replaced = if state.is_in_tournament {
    "the team, the bout and the tournament"
  } else {
    "the team and the bout"
  }

  live has_warning = forgotten != Forgotten {}

  fn restore() {
    state.restore(forgotten, chosen.backup) catch _ {
      @problem = "Another tab has changed the bout, so nothing was restored. Read this again first."
      return
    }

    on.close()
  }

  <dialog.AlertDialog
    aria-labelledby="restore-question"
    aria-describedby="restore-detail"
    on.close={on.close()}
  >
    <h2 id="restore-question">"Restore this backup?"</h2>
    <div class="stack" id="restore-detail">
      <p class="muted">
        "It has {@poets} and {@poems}, and replaces {@replaced} that are here now."
      </p>
      if @has_warning {
        <div class="alert danger" role="alert">
          <div class="stack">
            <Warning
              heading="Already performed, but could be offered again:"
              items={forgotten.titles}
            />
            <Warning heading="Away, but would be marked as here:" items={forgotten.names}/>
          </div>
        </div>
      }
    </div>
    <footer class="dialog-buttons">
      <Problem message={@problem}/>
      <button autofocus on.click={on.close()}>"Cancel"</button>
      // A new warning gets a new button, so the second half of a double press can't accept it.
      <button
        key={forgotten}
        class={if @has_warning { "danger" } else { "primary" }}
        on.click={restore()}
      >
        "Restore it"
      </button>
    </footer>
  </dialog.AlertDialog>
}

view Warning(heading: Str, items: [Text]) {
  if not items.is_empty() {
    <div>
      <strong>{heading}</strong>
      <ul>
        for at, item in items key at { <li>{item}</li> }
      </ul>
    </div>
  }
}
