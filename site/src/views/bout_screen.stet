// The screen that a coach has open during a bout.
import icons { Icon }
import ../state
import ./finder { Finder }
import ./roll_call { RollCall }
import ./rules_panel { RulesPanel }
import ./set_list { SetList }

pub view BoutScreen() {
  <div class="bout" tabindex="-1">
    <aside>
      <SetList/>
      <RollCall/>
      <RulesPanel/>
    </aside>
    if state.bout.rounds_left() == 0 {
      <Curtain/>
    } else {
      // The key gives each round a fresh start, with no mood left over from the last.
      <Finder key={state.bout.performed.size}/>
    }
  </div>
}

view Curtain() {
  <section class="center-stage">
    <Icon name={icons.mic_vocal}/>
    <hgroup>
      <h2>"That's the bout."</h2>
      <p>"Every round is filled. The rest is up to the judges."</p>
    </hgroup>
    <button class="primary" on.click={state.start_new_bout()}>"Start a new bout"</button>
  </section>
}
