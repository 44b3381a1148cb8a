// The form for a new poem, or for changing one.
import text_search
import widgets/combobox
import ../model/poem { Poem }
import ../model/team { Details, Poet }
import ../model/timing { RunTime, read_clocks }
import ../state
import ../wording { joined, unreadable_time }
import ./forms { FormButtons, FormDialog }
import ./moods { MoodChecks }

pub view PoemDialog(poem: Poem?, on.close) {
  var opened_with = poem.map(known => state.team.details_of(known))
    else Details { title: "", cast: [] }
  var details = @opened_with
  var search = ""
  var times = ""
  var problem: Text? = none
  live is_unsaved = @details != @opened_with or not @times.is_blank()
  live heading = if poem is none { "A new poem" } else { "Edit the poem" }

  fn store(rehearsals: [RunTime]) {
    if poem is some(known) {
      state.revise_poem(known, @details)
    } else {
      state.add_poem(@details, rehearsals)
    }
  }

  fn save() {
    // If this name were dropped, the poem could be offered while that poet was away.
    if not @search.is_blank() {
      @problem = "Pick “{@search.trim()}” from the list of performers, or clear it."
      return
    }

    rehearsals = read_clocks(@times) catch unclear {
      @problem = unreadable_time(unclear.word)
      return
    }

    store(rehearsals) catch refusal {
      @problem = refusal.message
      return
    }

    on.close()
  }

  <FormDialog label={@heading} is_unsaved={@is_unsaved} on.close={on.close()}>
    <form on.submit={save()}>
      <h2>{@heading}</h2>
      <label>"Title" <input autocomplete="off" value={edit @details.title}/></label>
      <label>
        "First line (optional)" <input autocomplete="off" value={edit @details.first_line}/>
      </label>
      <CastField cast={edit @details.cast} search={edit @search}/>
      <MoodChecks moods={edit @details.moods}/>
      if poem is none {
        <label>
          "Rehearsal times (optional)"
          <input autocomplete="off" placeholder="Such as 2:58, 3:12, 3:04" value={edit @times}/>
        </label>
      }
      <FormButtons submit="Save poem" problem={@problem} on.cancel={on.close()}/>
    </form>
  </FormDialog>
}

view CastField(edit cast: List<Poet>, edit search: Text) {
  var times_emptied = 0
  live chosen = state.team.poets.filter(poet => @cast.has(poet))
  live lost = @cast.filter(poet => not @chosen.has(poet)).map(poet => poet.name)
  live named = if @search.is_blank() { none } else { state.team.poet_named(@search) }
  live options = options_for(state.team.poets, @search, @named, @chosen)

  fn choose(picked: [combobox.Option]) {
    @cast = state.team.poets.filter(poet => picked.has(option_for(poet)))
  }

  // The list leaves Enter to the form while it's closed.
  fn pick_named(key: KeyEvent) {
    poet = @named else return
    if not key.in_text_field { return }
    key.prevent_default()
    choose((@chosen + [poet]).map(option_for))

    // The field keeps its own text, so only a new field is empty.
    @search = ""
    @times_emptied += 1
    Window.focus("performers")
  }

  <div class="cast-field" on.keydown.enter={pick_named(event)}>
    <label for="performers">"Performers"</label>
    if not @lost.is_empty() {
      <p class="alert warning" role="alert">
        "Another tab has changed {joined(@lost)}. Pick the performers again."
      </p>
    }
    <combobox.MultiSelect
      key={@times_emptied}
      id="performers"
      chosen={@chosen.map(option_for)}
      options={@options}
      no_options="Nobody else has that name. Add poets under Team."
      on.search={@search = value}
      on.change={choose(value)}
    />
  </div>
}

// Enter picks the first option, so that's the poet whose whole name has been typed. The list leaves
// out anyone who's chosen already, and then an option that casts nobody keeps their place.
fn options_for(poets: [Poet], search: Str, named: Poet?, chosen: [Poet]) -> List<combobox.Option> {
  var options =
    poets.filter(poet => poet != named and text_search.contains(poet.name, search)).map(option_for)
  if named is some(poet) {
    placeholder = combobox.Option { value: "chosen", label: "{poet.name} (already picked)" }
    options.insert(0, if chosen.has(poet) { placeholder } else { option_for(poet) })
  }

  options
}

fn option_for(poet: Poet) -> combobox.Option {
  combobox.Option { value: "{Int(poet.id)}", label: poet.name }
}
