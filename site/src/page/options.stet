// The buttons in the corner, and the keyboard.
import icons { Icon }
import widgets/dialog
import widgets/shortcuts { Command }
import ../play/tools { Tool }
import ./controls
import ./requests
import ./toolbar

pub var shows_moisture = false
pub var is_paused = false

// The world starts over whenever this changes.
pub var fresh_beaches = 0

type Shortcut = choose(Tool) | moisture | pause | undo | redo

var listener = shortcuts.Listener()

fn commands() -> List<Command<Shortcut>> {
  var all = Tool.all.map(tool => Command {
    id: Shortcut.choose(tool),
    label: toolbar.label(tool),
    keys: toolbar.key_for(tool),
  })

  all.push(Command { id: :moisture, label: "Show moisture", keys: "m" })
  all.push(Command { id: :pause, label: "Pause", keys: "p" })
  all.push(Command { id: :undo, label: "Undo", keys: "mod+z" })
  all.push(Command { id: :redo, label: "Redo", keys: "mod+shift+z" })
  all
}

pub fn hear(event: KeyEvent) {
  shortcut = @listener.press(event, commands()) else return
  match shortcut {
    :choose(tool) => controls.choose(tool)
    :moisture => @shows_moisture = not @shows_moisture
    :pause => @is_paused = not @is_paused
    :undo => requests.send(:undo)
    :redo => requests.send(:redo)
  }
}

action ask_for_fresh_beach() {
  skip if running

  detail = "It will be noon again, and this castle and its postcard will be gone."
  if await dialog.confirm("Start on an empty beach?", detail: detail, accept: "Start over") {
    @fresh_beaches += 1
    @is_paused = false
  }
}

pub view Options() {
  <div class="panel options">
    <IconButton
      label="Show moisture"
      icon={icons.droplets}
      data-tip-keys="M"
      aria-pressed={@shows_moisture}
      on.click={@shows_moisture = not @shows_moisture}
    />
    <IconButton
      label="Pause"
      icon={icons.pause}
      data-tip-keys="P"
      aria-pressed={@is_paused}
      on.click={@is_paused = not @is_paused}
    />
    <IconButton label="Empty beach" icon={icons.rotate_ccw} on.click={ask_for_fresh_beach()}/>
  </div>
  if @shows_moisture {
    <ul class="panel legend">
      <li class="dry">"Too dry"</li>
      <li class="damp">"Just damp enough"</li>
      <li class="soaked">"Too wet"</li>
    </ul>
  }
}

view IconButton(label: Str, icon: icons.Drawing, ...button) {
  <button class="ghost icon" aria-label={label} data-tip={label} ...><Icon name={icon}/></button>
}
