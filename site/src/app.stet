import icons { Icon }
import site
import widgets/toasts
import ./villages/signpost { Signpost }
import ./map/board { Board }
import ./play/chase
import ./play/flourishes { Ending, Honk }
import ./play/sounds
import ./play/chase_panel { ChasePanel }
import ./play/move_targets { MoveTargets }

const config = site.Config { base: "./" }

view Page() {
  <main>
    <header>
      <h1>"The Goose " <i>"and the"</i> " Baker"</h1>
      <p>"Five loaves to deliver. One goose with other plans."</p>
      <div class="row">
        <button
          class="ghost icon"
          aria-label={if sounds.is_on { "Mute" } else { "Unmute" }}
          on.click={sounds.toggle()}
        >
          <Icon name={if sounds.is_on { icons.volume_2 } else { icons.volume_x }}/>
        </button>
      </div>
    </header>
    <section class="stack">
      <Board game={chase.bout.game}><MoveTargets/><Honk/><Ending/></Board>
      <Signpost/>
    </section>
    <aside class="stack"><ChasePanel/></aside>
    <toasts.ToastList/>
  </main>
}
