// The key to the map, and the full rules.
import widgets/dialog
import widgets/shortcuts
import ./map/board { Trap }
import ./map/figures { Crust }
import ./map/streets { Gate }
import ./play/keys
import ./rules/game { turn_limit }

pub view Legend() {
  <ul class="legend">
    <li>
      <svg viewBox="-38 -38 76 76" aria-hidden="true"><Trap turns={3}/></svg>
      <p>
        <b>"A trap."</b>
        " If the baker stops here, and the gates stay as they are, the goose can catch him in that many turns."
      </p>
    </li>
    <li>
      <svg viewBox="-19 -19 38 38" aria-hidden="true"><Crust/></svg>
      <p><b>"The crust"</b> " lures the goose, which has to walk to it and spend a turn eating."</p>
    </li>
    <li>
      <svg viewBox="-30 -42 60 60" aria-hidden="true"><Gate is_shut={true}/></svg>
      <p><b>"A shut gate"</b> " stops everyone, until the goose spends a turn honking it open."</p>
    </li>
  </ul>
}

pub view Rules(on.close) {
  <dialog.Dialog aria-label="How to play" class="rules" on.close={on.close()}>
    <h2 tabindex="-1" autofocus>"How to play"</h2>
    <p>
      "The baker and the goose take turns. Each steps along a street to the next corner, or waits."
    </p>
    <p>
      <b>"The baker"</b>
      " wins by reaching the garden path of all five houses. Each takes one loaf. Press a gate beside him to go through and shut it. He can't open it again."
    </p>
    <p>
      <b>"The goose"</b>
      " wins by stepping onto his corner. In place of a step, it can honk any shut gate open, from anywhere."
    </p>
    <p>
      <b>"The baker has one crust."</b>
      " Press Toss and then a ring, and he spends a turn tossing it one or two streets, by a way with no shut gate. It can pass over the goose, but not land on either of them. It stays there until it's eaten, and feeds no house."
    </p>
    <p>
      <b>"The goose is lured"</b>
      " whenever it could walk to the crust. It can't wait or honk, and must step along a shortest way there, though it may catch a baker who's a step away. On the crust it can only eat, and then it's free."
    </p>
    <p>
      <b>"A lured goose walks and eats by itself"</b>
      " whenever it has only one move, and the baker still has his turn in between. If it has a choice, of two ways or of a step and a catch, it waits for you. Undo goes back to the last move that someone chose."
    </p>
    <p>
      <b>"Each side has {turn_limit} turns."</b>
      " A step, a shut, a toss, a honk, a meal and a wait each use one. If the goose's last turn ends without a winner, the bread has gone cold and it's a draw."
    </p>
    <p>
      <b>"Loops keep the baker safe."</b>
      " He can circle four or more corners for as long as he likes, unless there's a shortcut across. Shutting a gate on the shortcut mends the loop, and a honk spoils it again."
    </p>
    <p>
      <b>"Shaded corners are traps"</b>
      " with the gates as they stand, so a gate or a honk can change them. They count on a crust that's on the ground, and not on one in the basket. A catch that would come after the goose's last turn doesn't count. A move into a trap is marked in red."
    </p>
    <p>
      <b>"Against the computer,"</b>
      " par is the shortest round that the page has found for the baker without the crust, and a hint only uses the crust if it finds no other way. If you're the goose, keep him from the doors: he gets careless as his bread cools."
    </p>
    <h3>"Keys"</h3>
    <p>
      <kbd>"W"</kbd> " "
      <kbd>"E"</kbd> " "
      <kbd>"A"</kbd> " "
      <kbd>"D"</kbd> " "
      <kbd>"Z"</kbd> " "
      <kbd>"X"</kbd>
      " step the way that they lie from S. Hold Shift to shut a gate."
    </p>
    <shortcuts.Sheet commands={keys.other_commands}/>
    <footer><button class="primary" on.click={on.close()}>"Got it"</button></footer>
  </dialog.Dialog>
}
