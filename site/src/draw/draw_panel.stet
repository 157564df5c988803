// What stands beside the map while someone is drawing.
import icons { Icon }
import ../control { Control }
import ../play/commentary { landmark_name }
import ../villages/places
import ./easel
import ./tools { Tool }

pub view DrawPanel(on.done) {
  <div class="card stack">
    <div class="buttons" role="group" aria-label="Tools">
      for tool in Tool.all {
        <button aria-pressed={easel.tool == tool} on.click={easel.pick(tool)}>
          <ToolIcon tool={tool}/>{tool.label}
        </button>
      }
    </div>
    <p role="status">
      if easel.held is some(landmark) {
        "Now press a corner for the {landmark_name(landmark)}."
      } else {
        {easel.tool.advice}
      }
    </p>
    <small class="muted">
      "Each edit starts the chase over and works the traps out afresh. Your last drawing is kept here. To keep more, copy their links."
    </small>
  </div>
  <div class="buttons">
    <Control is_enabled={places.can_undo} on.press={easel.run(:undo)}>
      <Icon name={icons.undo_2}/>"Undo"
    </Control>
    <Control is_enabled={places.can_redo} on.press={easel.run(:redo)}>
      <Icon name={icons.redo_2}/>"Redo"
    </Control>
    <button on.click={easel.clear_streets()}><Icon name={icons.sprout}/>"Clear streets"</button>
    <Control is_enabled={places.has_other_drawing} on.press={places.reopen_drawing()}>
      <Icon name={icons.map}/>"Last drawing"
    </Control>
  </div>
  <button class="primary" on.click={on.done()}>"Play in this village"</button>
}

view ToolIcon(tool: Tool) {
  match tool {
    :street => <Icon name={icons.route}/>
    :erase => <Icon name={icons.eraser}/>
    :gate => <Icon name={icons.fence}/>
    :move => <Icon name={icons.house}/>
  }
}
