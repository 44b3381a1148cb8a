// The team's poets.
import ./roster { Roster }

pub view TeamScreen() {
  <div class="team">
    <Roster/>
  </div>
}
