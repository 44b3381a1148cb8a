// A poem's recorded rehearsals, with ways to add to them and correct them.
import icons { Icon }
import ../model/poem { Poem }
import ../model/timing { RunTime, count_overtime, read_runs, run_clock }
import ../state
import ../wording { unreadable_time }
import ./forms { FormDialog, Problem }
import ./stopwatch { Stopwatch, Watch }
import ./timings { Legend, Timings }

pub view RehearsalDialog(poem: Poem, on.close) {
  var watch = Watch.idle
  var typed = ""
  var problem: Text? = none
  live is_unsaved = @watch is not :idle or not @typed.is_blank()
  live overtime = count_overtime(poem.rehearsals, state.bout.rules.cutoff())

  fn add_typed() {
    runs = read_runs(@typed) catch unclear {
      @problem = unreadable_time(unclear.word)
      return
    }

    state.add_rehearsals(poem, runs)
    (@typed, @problem) = ("", none)
  }

  <FormDialog
    label="Rehearsals"
    is_unsaved={@is_unsaved}
    question="Leave without recording that run?"
    has_done_button={true}
    on.close={on.close()}
  >
    <div class="stack">
      <hgroup tabindex="-1" autofocus>
        <p class="eyebrow">"Rehearsals"</p>
        <h2>{poem.title}</h2>
      </hgroup>
      <Stopwatch
        watch={edit @watch}
        rules={state.bout.rules}
        on.record={state.add_rehearsals(poem, [value])}
      />
      <form class="one-line" on.submit={add_typed()}>
        <label>
          "Type a time"
          <input
            inputmode="decimal"
            autocomplete="off"
            placeholder="Such as 3:05"
            value={edit @typed}
          />
        </label>
        <button disabled={@typed.is_blank()}>"Add run"</button>
        <Problem message={@problem}/>
      </form>
      <Timings overtime={@overtime} rehearsals={poem.rehearsals} rules={state.bout.rules}/>
      <ol class="runs" tabindex="-1">
        // With the size in its key, a removed run's button doesn't pass to the next run. The page
        // then ignores the second half of a double press.
        for place, run in poem.rehearsals key (place, poem.rehearsals.size) {
          <Run poem={poem} place={place} run={run}/>
        }
      </ol>
      <Legend rules={state.bout.rules}/>
    </div>
  </FormDialog>
}

view Run(poem: Poem, place: Int, run: RunTime) {
  <li class="pace-{state.bout.rules.pace(run).name}">
    <span>{run_clock(run)}</span>
    <button
      class="ghost icon small"
      aria-label="Remove run {place + 1}, {run_clock(run)}"
      on.click={state.remove_rehearsal(poem, place, run)}
    >
      <Icon name={icons.x}/>
    </button>
  </li>
}
