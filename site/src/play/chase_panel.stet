// What stands beside the map during a chase.
import icons { Icon }
import ../control { Control }
import ../map/figures { Crust, Loaf, Portrait }
import ../rules/game { turn_limit }
import ../rules/traps { leaves_baker_trapped, shading }
import ../rules/village { house_count }
import ./advice
import ./aim
import ./autoplay
import ./bout { Bout, Side }
import ./chase
import ./commentary
import ./par

pub view ChasePanel() {
  task make_due_move {
    restart on chase.bout

    await autoplay.make_due_move()
  }

  task find_par {
    restart on chase.village

    await par.find()
  }

  <div class="field">
    <span id="side-label">"Play as"</span>
    <div class="segmented" role="group" aria-labelledby="side-label">
      for side in Side.all {
        <button aria-pressed={chase.bout.side == side} on.click={chase.change_side(side)}>
          {side.label}
        </button>
      }
    </div>
  </div>
  <div class="card stack">
    <Status bout={chase.bout}/>
    <Tally bout={chase.bout}/>
  </div>
  <div class="buttons">
    <WaitButton bout={chase.bout}/>
    <Control is_enabled={aim.can_toss} aria-pressed={aim.is_on} on.press={aim.toggle()}>
      <Icon name={icons.redo}/>"Toss"
    </Control>
    <Control is_enabled={chase.bout.awaits_person()} on.press={advice.ask()}>
      <Icon name={icons.lightbulb}/>"Hint"
    </Control>
    <Control is_enabled={chase.bout.can_undo()} on.press={chase.undo()}>
      <Icon name={icons.undo_2}/>"Undo"
    </Control>
    <Control is_enabled={not chase.bout.turns.is_empty()} on.press={chase.start_over()}>
      <Icon name={icons.rotate_ccw}/>"Start over"
    </Control>
  </div>
}

// It reads Eat while a meal is due, but can't be pressed then, since the goose eats by itself.
view WaitButton(bout: Bout) {
  live is_enabled = bout.awaits_person() and bout.game.allows(:wait)
  live is_risky = @is_enabled and leaves_baker_trapped(bout.game, :wait)
  live is_meal_due = bout.game.allows(:eat)

  <Control
    is_enabled={@is_enabled}
    class.risky={@is_risky}
    aria-description={if @is_risky { commentary.caution }}
    on.press={chase.attempt(:wait)}
  >
    <Icon name={if @is_meal_due { icons.utensils } else { icons.hourglass }}/>
    {commentary.label(bout.game, if @is_meal_due { :eat } else { :wait })}
  </Control>
}

view Status(bout: Bout) {
  live catch_in = shading(bout.game)[bout.game.baker]

  <div class="news" role="status">
    <Portrait game={bout.game}/>
    <h2 class.long={bout.automatic_move() is not none}>{commentary.headline(bout)}</h2>
    <p class="latest">
      if advice.hint is some(hint) {
        {hint.words(can_undo: bout.can_undo())}
      } else if aim.is_on {
        "Press a ring to toss the crust there, or Toss again to cancel."
      } else if bout.turns.last() is some(turn) {
        {commentary.report(turn)}
      } else if bout.side == :goose {
        "Catch him before he reaches all five houses."
      } else {
        "Five houses want bread. Press a ring to step there."
      }
    </p>
    <p
      class="verdict"
      class.trapped={@catch_in is not none or bout.game.winner() == :goose}
      class.drawn={bout.game.is_draw()}
    >
      {commentary.verdict(bout, @catch_in)}
      if commentary.reminder(bout.game) is some(words) { " " <b class="reminder">{words}</b> }
    </p>
  </div>
}

view Tally(bout: Bout) {
  <dl>
    <div>
      <dt>"Basket"</dt>
      <dd>
        <svg
          class="basket"
          viewBox="-14 -11 140 22"
          role="img"
          aria-label="{bout.game.loaves.with_noun("loaf", "loaves")} left"
        >
          for loaf in 0..house_count {
            <g transform="translate({28 * loaf} 0)" class.gone={loaf >= bout.game.loaves}>
              <Loaf/>
            </g>
          }
        </svg>
      </dd>
    </div>
    <div>
      <dt>"Crust"</dt>
      <dd>
        <svg
          class="spare"
          viewBox="-13 -13 26 26"
          role="img"
          aria-label={commentary.crust_words(bout.game.crust)}
        >
          <g class.gone={bout.game.crust != :in_basket}><Crust/></g>
        </svg>
      </dd>
    </div>
    <div>
      <dt>"Turns"</dt><dd class="turns">"{bout.game.turns_taken(:baker)} of {turn_limit}"</dd>
    </div>
    if bout.side == :baker {
      <div><dt>"Par"</dt><dd class="par">{par.turns.map(turns => "{turns}") else "–"}</dd></div>
    }
  </dl>
}
