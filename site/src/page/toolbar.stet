// The row of tools along the bottom of the window, with Undo and Redo.
import browser
import icons { Icon }
import ../play/tools { Tool }
import ./controls
import ./requests

pub table label(tool: Tool) -> Str {
  :scoop => "Scoop"
  :heap  => "Heap"
  :tower => "Tower"
  :wall  => "Wall"
  :spire => "Spire"
  :pack  => "Pack"
  :carve => "Carve"
  :spray => "Spray"
  :flag  => "Flag"
}

table hint(tool: Tool) -> Str {
  :scoop => "Drag to fill your pail. A wide, shallow moat, well clear of the walls, swallows the waves."
  :heap  => "Drag out from the castle to shape ledges and bridges, or let sand fall from the air."
  :tower => "Click to turn out a tower. It stands on whatever is below."
  :wall  => "Click to turn out a wall, and then carve a gate in it."
  :spire => "Click to turn out a spire. Thin parts are the first to dry."
  :pack  => "Hold to pack the sand. It settles, and grows far stronger."
  :carve => "Drag to cut windows and arches. Cracks warn that one is near its limit."
  :spray => "Mist pale sand until it's golden again. Stop before it turns dark!"
  :flag  => "Click to plant a flag on whatever is below."
}

table icon(tool: Tool) -> icons.Drawing {
  :scoop => icons.shovel
  :heap  => icons.hand
  :tower => icons.chess_rook
  :wall  => icons.brick_wall
  :spire => icons.cone
  :pack  => icons.arrow_down_to_line
  :carve => icons.slice
  :spray => icons.spray_can
  :flag  => icons.flag_triangle_left
}

pub fn key_for(tool: Tool) -> Text { "{Int(tool) + 1}" }

var modifier = if navigator.user_agent.contains("Mac") { "Cmd" } else { "Ctrl" }

pub view Hint() {
  <p class="hint">{hint(controls.tool)}</p>
}

pub view Toolbar() {
  <div class="panel tools" role="group" aria-label="Tools">
    for tool in Tool.all {
      <DockButton
        label={label(tool)}
        icon={icon(tool)}
        data-tip-keys={key_for(tool)}
        aria-pressed={tool == controls.tool}
        on.click={controls.choose(tool)}
      />
    }
  </div>
}

pub view UndoButtons(can_undo: Bool, can_redo: Bool) {
  <div class="panel history">
    <DockButton
      label="Undo"
      icon={icons.undo_2}
      data-tip-keys="{@modifier}+Z"
      disabled={not can_undo}
      on.click={requests.send(:undo)}
    />
    <DockButton
      label="Redo"
      icon={icons.redo_2}
      data-tip-keys="{@modifier}+Shift+Z"
      disabled={not can_redo}
      on.click={requests.send(:redo)}
    />
  </div>
}

view DockButton(label: Str, icon: icons.Drawing, ...button) {
  <button class="ghost" data-tip={label} ...><Icon name={icon}/><span>{label}</span></button>
}
