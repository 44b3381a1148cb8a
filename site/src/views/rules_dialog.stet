// The form for a bout's rules. Nothing changes until it's saved.
import ../model/rules { Grace, Rules, max_grace, max_rounds }
import ../model/timing { clock, read_clock }
import ../state
import ./forms { FormButtons, FormDialog }

pub view RulesDialog(on.close) {
  var seen = state.bout.rules
  var rules = state.bout.rules
  var time_limit = clock(state.bout.rules.time_limit)
  var grace = "{state.bout.rules.grace}"
  var problem: Text? = none
  live is_unsaved =
    (@rules, @time_limit, @grace) != (@seen, clock(@seen.time_limit), "{@seen.grace}")

  fn save() {
    complete = read_form(@rules, @time_limit, @grace) catch mistake {
      @problem = mistake.message
      return
    }

    state.change_rules(@seen, complete) catch refusal {
      @problem = refusal.message
      return
    }

    on.close()
  }

  <FormDialog label="Bout rules" is_unsaved={@is_unsaved} on.close={on.close()}>
    <form on.submit={save()}>
      <hgroup tabindex="-1" autofocus>
        <h2>"Bout rules"</h2>
        <p>"A poem is over time once it passes the limit and the grace."</p>
      </hgroup>
      <div class="pairs">
        <label>"Time limit" <input inputmode="decimal" value={edit @time_limit}/></label>
        <label>"Seconds of grace" <input inputmode="numeric" value={edit @grace}/></label>
        <CountField
          label="Appearances per poet"
          least={1}
          count={@rules.max_appearances}
          on.pick={@rules.max_appearances = value}
        />
        <CountField
          label="Solos per poet"
          least={0}
          count={@rules.max_solos}
          on.pick={@rules.max_solos = value}
        />
        <CountField
          label="Fewest group pieces"
          least={0}
          count={@rules.min_groups}
          on.pick={@rules.min_groups = value}
        />
        <CountField
          label="Most group pieces"
          least={0}
          count={@rules.max_groups}
          on.pick={@rules.max_groups = value}
        />
        <CountField label="Rounds" least={1} count={@rules.rounds} on.pick={@rules.rounds = value}/>
      </div>
      <FormButtons submit="Save rules" problem={@problem} on.cancel={on.close()}/>
    </form>
  </FormDialog>
}

view CountField(label: Str, least: Int, count: Int, on.pick: Int) {
  <label>
    {label}
    <select value={count} on.change={on.pick(value)}>
      for number in least..=max_rounds { <option value="{number}">"{number}"</option> }
    </select>
  </label>
}

data Mistake { message: Text }

fn read_form(counts: Rules, typed_limit: Str, typed_grace: Str) -> Rules {
  time_limit = read_clock(typed_limit)
    else fail Mistake { message: "Write the time limit as minutes and seconds, such as 3:00." }
  grace = read_grace(typed_grace)
    else fail Mistake { message: "The grace has to be from 0 to {max_grace} seconds." }
  if counts.min_groups > min(counts.max_groups, counts.rounds) {
    fail Mistake { message: "Those rules ask for more group pieces than they allow." }
  }

  Rules { ..counts, time_limit, grace }
}

fn read_grace(typed: Str) -> Grace? { Grace.of(try typed.trim().to_int()) }
