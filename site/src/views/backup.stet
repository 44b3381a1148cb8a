// Moves the notebook in and out of this browser.
import browser
import icons { Icon }
import json
import uploads
import ../model/notebook { BadBackup, Notebook }
import ../state
import ./forms { Problem }

pub view Backup() {
  var problem: Text? = none

  fn download() {
    Files.download(File([json.encode(state.notebook)], "slam-team.json"))
  }

  action restore(file: File) {
    skip if running

    text = await Files.read_text(file)
    restored = Notebook.from_backup(text else fail BadBackup.unreadable) catch fault {
      @problem = "{fault.message} Nothing was changed."
      return
    }

    @problem = none
    state.restore(restored)
  }

  <section class="stack">
    <hgroup>
      <h2>"Take it with you"</h2>
      <p>
        "All of this is saved in this browser alone. Keep a backup, or restore one on the phone that you take backstage."
      </p>
    </hgroup>
    <div class="row">
      <button on.click={download()}><Icon name={icons.download}/>"Download a backup"</button>
      <uploads.FileButton
        accept=".json"
        multiple={false}
        on.files={for file in value { restore(file) }}
      >
        <Icon name={icons.upload}/>"Restore a backup"
      </uploads.FileButton>
      <button class="ghost end" on.click={state.start_empty_team()}>"Start an empty team"</button>
    </div>
    <Problem message={@problem}/>
  </section>
}
