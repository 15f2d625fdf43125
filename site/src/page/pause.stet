// Whether the beach is paused, and the note that says so when one has just been brought back.
import ./requests

pub var is_on = false
pub var has_note = false

pub fn toggle() {
  (@is_on, @has_note) = (not @is_on, false)
  requests.send(:note_pause)
}

pub fn welcome_back() { (@is_on, @has_note) = (true, true) }

// This is for a new beach, so it's no use of the one that's being left.
pub fn clear() { (@is_on, @has_note) = (false, false) }

pub view PauseNote() {
  <div class="panel note">
    <p role="status">"Your beach is back, and it's paused."</p>
    <button class="primary" on.click={toggle()}>"Go on"</button>
  </div>
}
