// Adds, renames and removes poets.
import avatar { Avatar }
import icons
import ../model/team { Poet }
import ../navigation
import ../state
import ./forms { FormButtons, FormDialog, IconButton, Problem }

pub view Roster() {
  <section class="stack">
    <hgroup>
      <p class="eyebrow">{state.team.poets.size.with_noun("poet", "poets")}</p>
      <h2>"The team"</h2>
    </hgroup>
    <ul class="list" tabindex="-1">
      for poet in state.team.poets { <PoetRow poet={poet}/> }
    </ul>
    <NewPoetForm/>
    if state.team.poems.is_empty() and not state.team.poets.is_empty() {
      <p>
        "Is that everyone? "
        <button class="link" on.click={navigation.go_to(:poems)}>"Add their poems"</button>
      </p>
    }
  </section>
}

view PoetRow(poet: Poet) {
  var is_renaming = false
  live poems = state.team.poems_with(poet.id)
  live solos = @poems.count(poem => poem.cast.size == 1)
  live groups = @poems.size - @solos

  <li>
    <Avatar name={poet.name}/>
    <div class="poet">
      <b>{poet.name}</b>
      <small>
        "{@solos.with_noun("solo", "solos")}, {@groups.with_noun("group piece", "group pieces")}"
      </small>
    </div>
    <IconButton
      icon={icons.pencil}
      verb="Rename"
      subject={poet.name}
      on.click={@is_renaming = true}
    />
    <IconButton
      icon={icons.trash_2}
      verb="Remove"
      subject={poet.name}
      on.click={state.remove_poet(poet)}
    />
    if @is_renaming {
      <RenameDialog poet={poet} on.close={@is_renaming = false}/>
    }
  </li>
}

view RenameDialog(poet: Poet, on.close) {
  var seen = poet
  var name = poet.name
  var problem: Text? = none

  fn save() {
    state.rename_poet(@seen, @name) catch refusal {
      @problem = refusal.message
      return
    }

    on.close()
  }

  <FormDialog label="Rename a poet" is_unsaved={@name != @seen.name} on.close={on.close()}>
    <form on.submit={save()}>
      <h2>"Rename {poet.name}"</h2>
      <label>"Name" <input autocomplete="off" value={edit @name}/></label>
      <FormButtons submit="Save name" problem={@problem} on.cancel={on.close()}/>
    </form>
  </FormDialog>
}

view NewPoetForm() {
  var name = ""
  var problem: Text? = none

  fn add() {
    state.add_poet(@name) catch refusal {
      @problem = refusal.message
      return
    }

    (@name, @problem) = ("", none)
  }

  <form class="one-line" on.submit={add()}>
    <label>"New poet's name" <input autocomplete="off" value={edit @name}/></label>
    <button class="primary">"Add poet"</button>
    <Problem message={@problem}/>
  </form>
}
