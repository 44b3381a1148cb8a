// The screen that a coach has open during a bout.
import ../state
import ./finder { Finder }
import ./roll_call { RollCall }
import ./rules_panel { RulesPanel }
import ./set_list { SetList }
import ./spotlight { Spotlight }

pub view BoutScreen() {
  <div class="bout" tabindex="-1">
    <aside>
      <SetList/>
      <RollCall/>
      <RulesPanel/>
    </aside>
    if state.bout.rounds_left() == 0 {
      <Spotlight
        heading="That's the bout."
        detail="Every round is filled. The rest is up to the judges."
        button="Start a new bout"
        on.click={state.start_new_bout()}
      />
    } else {
      // The key gives each round a fresh start, with no mood left over from the last.
      <Finder key={state.bout.performed.size}/>
    }
  </div>
}
