// The field for picking a poem's performers.
import text_search
import widgets/combobox { MultiSelect, Option }
import ../model/team { Poet }
import ../state
import ../wording { joined }

// `search` is what has been typed, and not yet turned into a performer.
pub view CastField(edit cast: List<Poet>, edit search: Text) {
  // A MultiSelect keeps its own text. To empty it, change its key, which replaces it.
  var field_key = 0

  live picked = state.team.poets.filter(poet => @cast.has(poet))
  live lost_names = @cast.filter(poet => not @picked.has(poet)).map(poet => poet.name)
  live named = if @search.is_blank() { none } else { state.team.poet_named(@search) }
  live chips = @picked.map(option_for)
  live options = options_for(state.team.poets, @search, @named, @picked)

  fn set_cast(chosen: [Option]) {
    @cast = state.team.poets.filter(poet => is_among(poet, chosen))
  }

  // A closed list leaves Enter to the form. After a whole name, this does what an open one would.
  fn pick_first_option(key: KeyEvent) {
    if @named is none or not key.in_text_field { return }
    key.prevent_default()
    set_cast(@chips + [@options[0]])
    @search = ""
    @field_key += 1
    Window.focus("performers")
  }

  <div class="cast-field" on.keydown.enter={pick_first_option(event)}>
    <label for="performers">"Performers"</label>
    if not @lost_names.is_empty() {
      <p class="alert warning" role="alert">
        "Another tab has changed {joined(@lost_names)}. Pick the performers again."
      </p>
    }
    <MultiSelect
      key={@field_key}
      id="performers"
      chosen={@chips}
      options={@options}
      no_options="Nobody else has that name. Add poets under Team."
      on.search={@search = value}
      on.change={set_cast(value)}
    />
  </div>
}

// Enter picks the first option, so the poet whose whole name has been typed comes first.
fn options_for(poets: [Poet], search: Str, named: Poet?, picked: [Poet]) -> List<Option> {
  var options =
    poets.filter(poet => poet != named and text_search.contains(poet.name, search)).map(option_for)
  if named is some(poet) {
    options.insert(0, if picked.has(poet) { second_option_for(poet) } else { option_for(poet) })
  }

  options
}

fn option_for(poet: Poet) -> Option { Option { value: "{Int(poet.id)}", label: poet.name } }

// A MultiSelect hides an option once it's picked, and Enter would then pick some other poet. So a
// picked poet has this second option, which keeps their place.
fn second_option_for(poet: Poet) -> Option {
  Option { value: "{Int(poet.id)} again", label: "{poet.name} (already picked)" }
}

// Either option stands for the poet, so picking both casts them once.
fn is_among(poet: Poet, chosen: [Option]) -> Bool {
  chosen.has(option_for(poet)) or chosen.has(second_option_for(poet))
}
