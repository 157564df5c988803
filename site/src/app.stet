import ./map/board { Board }
import ./play/chase
import ./play/chase_panel { ChasePanel }
import ./play/move_targets { MoveTargets }

view Page() {
  <main>
    <header>
      <h1>"The Goose " <i>"and the"</i> " Baker"</h1>
      <p>"Five loaves to deliver. One goose with other plans."</p>
    </header>
    <Board game={chase.bout.game}><MoveTargets/></Board>
    <aside class="stack"><ChasePanel/></aside>
  </main>
}
