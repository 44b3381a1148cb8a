// The team's poets, and its backups.
import ./backup { Backup }
import ./roster { Roster }

pub view TeamScreen() {
  <div class="team">
    <Roster/>
    <Backup/>
  </div>
}
