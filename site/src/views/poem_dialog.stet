// The form for a new poem, or for changing one.
import ../model/poem { Poem }
import ../model/team { Details }
import ../model/timing { RunTime, read_runs }
import ../state
import ../wording { unreadable_time }
import ./cast_field { CastField }
import ./forms { FormButtons, FormDialog }
import ./moods { MoodChecks }

pub view PoemDialog(poem: Poem?, on.close) {
  var opened_with = poem.map(known => state.team.details_of(known))
    else Details { title: "", cast: [] }
  var details = @opened_with
  var search = ""
  var times = ""
  var problem: Text? = none
  live is_unsaved = @details != @opened_with or not @times.is_blank()
  live heading = if poem is none { "A new poem" } else { "Edit the poem" }

  fn store(rehearsals: [RunTime]) {
    if poem is some(known) {
      state.revise_poem(known, @details)
    } else {
      state.add_poem(@details, rehearsals)
    }
  }

  fn save() {
    // If this name were dropped, the poem could be offered while that poet was away.
    if not @search.is_blank() {
      @problem = "Pick “{@search.trim()}” from the list of performers, or clear it."
      return
    }

    rehearsals = read_runs(@times) catch unclear {
      @problem = unreadable_time(unclear.word)
      return
    }

    store(rehearsals) catch refusal {
      @problem = refusal.message
      return
    }

    on.close()
  }

  <FormDialog label={@heading} is_unsaved={@is_unsaved} on.close={on.close()}>
    <form on.submit={save()}>
      <h2>{@heading}</h2>
      <label>"Title" <input autocomplete="off" value={edit @details.title}/></label>
      <label>
        "First line (optional)" <input autocomplete="off" value={edit @details.first_line}/>
      </label>
      <CastField cast={edit @details.cast} search={edit @search}/>
      <MoodChecks moods={edit @details.moods}/>
      if poem is none {
        <label>
          "Rehearsal times (optional)"
          <input autocomplete="off" placeholder="Such as 2:58, 3:12, 3:04" value={edit @times}/>
        </label>
      }
      <FormButtons submit="Save poem" problem={@problem} on.cancel={on.close()}/>
    </form>
  </FormDialog>
}
