// The screen that a coach has open during a bout.
import ../state
import ./finder { Finder }
import ./roll_call { RollCall }
import ./rules_panel { RulesPanel }
import ./set_list { SetList }
import ./spotlight { Spotlight }
import ./tournament_panel { TournamentPanel }

pub view BoutScreen() {
  <div class="bout" tabindex="-1">
    <aside>
      <SetList/>
      <RollCall/>
      <RulesPanel/>
      if state.is_in_tournament { <TournamentPanel/> }
    </aside>
    if state.bout.rounds_left() == 0 {
      <Spotlight
        heading="That's the bout."
        detail="Every round is filled. The rest is up to the judges."
        button={if state.is_in_tournament { "Start the next bout" } else { "Start a new bout" }}
        on.click={
          if state.is_in_tournament { state.start_next_bout() } else { state.start_new_bout() }
        }
      />
    } else {
      // The key gives each round a fresh start, with no mood left over from the last.
      <Finder key={state.bout.performed.size}/>
    }
  </div>
}
