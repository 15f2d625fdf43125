// The buttons in the corner, and the keyboard.
import icons { Icon }
import uploads
import widgets/shortcuts { Command }
import ../play/tools { Tool }
import ./beginning
import ./controls
import ./files
import ./pause
import ./requests
import ./toolbar

pub var shows_moisture = false

type Shortcut = choose(Tool) | moisture | pause | hold | undo | redo

var listener = shortcuts.Listener()

fn commands() -> List<Command<Shortcut>> {
  var all = Tool.all.map(tool => Command {
    id: Shortcut.choose(tool),
    label: toolbar.label(tool),
    keys: toolbar.key_for(tool),
  })

  all.push(Command { id: :moisture, label: "Show moisture", keys: "m" })
  all.push(Command { id: :pause, label: "Pause", keys: "p" })
  all.push(Command { id: :hold, label: "Hold the day", keys: "h" })
  all.push(Command { id: :undo, label: "Undo", keys: "mod+z" })
  all.push(Command { id: :redo, label: "Redo", keys: "mod+shift+z" })
  all
}

pub fn hear(event: KeyEvent) {
  shortcut = @listener.press(event, commands()) else return
  if event.repeat and shortcut is not (:undo | :redo) { return }
  match shortcut {
    :choose(tool) => controls.choose(tool)
    :moisture => @shows_moisture = not @shows_moisture
    :pause => pause.toggle()
    :hold => requests.send(:toggle_hold)
    :undo => requests.send(:undo)
    :redo => requests.send(:redo)
  }
}

pub view Options(is_day_held: Bool) {
  <div class="buttons">
    <div class="panel options">
      <IconButton
        label="Show moisture"
        icon={icons.droplets}
        data-tip-keys="M"
        aria-pressed={@shows_moisture}
        on.click={@shows_moisture = not @shows_moisture}
      />
      <IconButton
        label="Pause"
        icon={icons.pause}
        data-tip-keys="P"
        aria-pressed={pause.is_on}
        on.click={pause.toggle()}
      />
      <IconButton
        label="Hold the day"
        icon={icons.hourglass}
        data-tip-keys="H"
        aria-pressed={is_day_held}
        on.click={requests.send(:toggle_hold)}
      />
    </div>
    <div class="panel options">
      <IconButton
        label="Empty beach"
        icon={icons.rotate_ccw}
        on.click={beginning.ask_for_empty_beach()}
      />
      <IconButton label="Save castle" icon={icons.download} on.click={requests.send(:save)}/>
      <uploads.FileButton
        class="ghost icon"
        aria-label="Open castle"
        data-tip="Open castle"
        multiple={false}
        on.files={for file in value { files.load(file) }}
      >
        <Icon name={icons.folder_open}/>
      </uploads.FileButton>
    </div>
  </div>
  if @shows_moisture {
    <ul class="panel legend">
      <li class="dry">"Too dry"</li>
      <li class="damp">"Just damp enough"</li>
      <li class="soaked">"Too wet"</li>
    </ul>
  }
}

view IconButton(label: Str, icon: icons.Drawing, ...button) {
  <button class="ghost icon" aria-label={label} data-tip={label} ...><Icon name={icon}/></button>
}
