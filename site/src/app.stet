import icons { Icon }
import site
import widgets/shortcuts
import widgets/tabs
import widgets/toasts
import ./help { Legend, Rules }
import ./play/keys
import ./rules/game { Game }
import ./draw/draw_panel { DrawPanel }
import ./draw/draw_targets { DrawTargets }
import ./draw/easel
import ./draw/tools
import ./villages/signpost { Signpost }
import ./map/board { Board }
import ./play/aim
import ./play/chase
import ./play/flourishes { Ending, Honk }
import ./play/sounds
import ./play/chase_panel { ChasePanel }
import ./play/move_targets { MoveTargets }

const config = site.Config { base: "./" }

table Mode | label: Str {
  chase    | "Chase"
  draw     | "Draw a village"
}

var mode = Mode.chase
var listener = shortcuts.Listener()

fn switch_to(chosen: Mode) {
  easel.put_down()
  aim.stop()
  @mode = chosen
}

fn press(event: KeyEvent) {
  match @mode {
    :chase => if @listener.press(event, keys.commands) is some(chosen) {
      keys.run(chosen, is_repeat: event.repeat)
    }
    :draw => if @listener.press(event, easel.commands) is some(chosen) { easel.run(chosen) }
  }
}

view Page() {
  <main on.keydown={press(event)}>
    <Masthead/>
    <section class="stack">
      match @mode {
        :chase => <Board game={chase.bout.game}><MoveTargets/><Honk/><Ending/></Board>
        :draw => <Board game={Game(chase.village)} shows_guides={true}><DrawTargets/></Board>
      }
      <Signpost/>
    </section>
    <Sidebar/>
    <toasts.ToastList/>
  </main>
}

view Masthead() {
  var shows_rules = false

  <header>
    <h1>"The Goose " <i>"and the"</i> " Baker"</h1>
    <p>"Five loaves to deliver. One goose with other plans."</p>
    <div class="row">
      <button class="ghost" aria-label="How to play" on.click={@shows_rules = true}>
        <Icon name={icons.book_open}/><span class="wide-only">"How to play"</span>
      </button>
      <button
        class="ghost icon"
        aria-label={if sounds.is_on { "Mute" } else { "Unmute" }}
        on.click={sounds.toggle()}
      >
        <Icon name={if sounds.is_on { icons.volume_2 } else { icons.volume_x }}/>
      </button>
    </div>
  </header>
  if @shows_rules { <Rules on.close={@shows_rules = false}/> }
}

view Sidebar() {
  <aside class="stack">
    <tabs.Tabs
      id="mode"
      aria-label="Mode"
      items={Mode.all}
      selected={@mode}
      on.select={switch_to(value)}
    >
      view label(item) { {item.label} }
    </tabs.Tabs>
    <tabs.Panel id="mode" class="stack">
      match @mode {
        :chase => <ChasePanel/>
        :draw => <DrawPanel on.done={switch_to(:chase)}/>
      }
    </tabs.Panel>
    if tools.warning(chase.village) is some(warning) { <p class="alert warning">{warning}</p> }
    <Legend/>
  </aside>
}
