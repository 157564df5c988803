// Gets the baker round a goose that sits at a post and waits for him. Such a goose can be foreseen,
// so this finds the shortest way to finish. Each move along it leaves a shorter one, and so he
// needn't remember it.
import ../rules/corner_set { CornerSet }
import ../rules/deliveries { Fed, everybody }
import ../rules/game { Crust, Game, Move }
import ../rules/grid { Corner }
import ../rules/survey { Survey }
import ../rules/trail { Trail }
import ./routes { distances, hungry_doors, unreachable }

// What a goose does when it isn't at the corner that it favors. A lured one walks to the crust. He
// can only guess whether a free one goes back to its post, and allows for both if he can.
table Guess | may_walk: Bool | may_stay: Bool {
  either    | true           | true
  walks     | true           | false
  stays     | false          | true
}

// A goose chooses among ties, so he keeps clear of every corner that it might be on.
data Scene { crust: Crust, geese: CornerSet }

// The corners where the goose could catch him now, and the scene after its turn.
data Reply { danger: CornerSet, next: Scene }

data Stage { baker: Corner, fed: Fed, scene: Scene }

// Returns his next move, or none if he can't finish in time.
pub fn way_round(game: Game, post: Corner) -> Move? {
  require game.turn == :baker and not game.is_over()

  survey = Survey(game.village)

  // With nothing left to draw the goose off its post, every guess would give the same search.
  if game.goose == post and game.crust == :eaten { return search(game, survey, post, :stays) }
  for guess in Guess.all {
    if search(game, survey, post, guess) is some(move) { return move }
  }

  none
}

fn search(game: Game, survey: Survey, post: Corner, guess: Guess) -> Move? {
  fed_before_toss = fed_without_help(game, survey)
  scene = Scene { crust: game.crust, geese: CornerSet.empty().plus(game.goose) }
  var replies = Map<Scene, Reply>(), seen = Set<Stage>()

  // Each stage has the first of the moves that lead to it.
  var stages: List<(Stage, Move?)> = [(Stage { baker: game.baker, fed: game.fed, scene }, none)]
  for _ in 0..game.turns_left(:baker) {
    var later = List<(Stage, Move?)>()
    for (stage, first) in stages {
      for (move, moved) in stage.options(survey, may_toss: stage.fed == fed_before_toss) {
        if moved.fed == everybody { return first else move }
        if not replies.has(moved.scene) {
          replies[moved.scene] = moved.scene.reply(game, survey, post, guess)
        }

        reply = replies[moved.scene]
        next = Stage { ..moved, scene: reply.next }
        if not reply.danger.has(next.baker) and seen.add(next) {
          later.push((next, first else move))
        }
      }
    }

    stages = later
  }

  none
}

// He saves the crust until he has called at every door that the goose doesn't keep him from.
fn fed_without_help(game: Game, survey: Survey) -> Fed {
  costs = distances(
    game.village,
    game.baker,
    shut_gates: :impassable,
    corners: :forbidden(survey.exits[game.goose].list),
  )
  var fed = game.fed
  for door in hungry_doors(game) {
    if costs[door] < unreachable { fed = survey.visits[fed][door] }
  }

  fed
}

// Each step, wait or toss, with how it leaves things before the goose replies.
fn Stage.options(self, survey: Survey, may_toss: Bool) -> List<(Move, Stage)> {
  var options = List<(Move, Stage)>()
  for to in survey.exits[@baker].list {
    if @scene.geese.has(to) { continue }
    move = if to == @baker { Move.wait } else { Move.step(to) }
    options.push((move, Stage { ..self, baker: to, fed: survey.visits[@fed][to] }))
  }

  if not may_toss or @scene.crust != :in_basket { return options }
  for to in grid.all_corners {
    if to != @baker and not @scene.geese.has(to) and is_within_a_toss(survey, @baker, to) {
      options.push((:toss(to), Stage { ..self, scene: Scene { ..@scene, crust: :on_ground(to) } }))
    }
  }

  options
}

// A toss goes up to two streets, so it reaches just when some corner is within a step of both ends.
// This is `Village.is_within_two_steps`, from the survey's tables.
fn is_within_a_toss(survey: Survey, from: Corner, to: Corner) -> Bool {
  survey.exits[from].set.overlaps(survey.exits[to].set)
}

fn Scene.reply(self, game: Game, survey: Survey, post: Corner, guess: Guess) -> Reply {
  if @crust is :on_ground(crust) {
    // A goose that's eating catches nobody.
    if @geese.has(crust) {
      return Reply { danger: CornerSet.empty(), next: Scene { ..self, crust: :eaten } }
    }

    // No gate changes in a plan, so wherever the goose has walked to since, it can reach the crust
    // just if it can from where it stands in the real game.
    lure = Trail(game.village, crust)
    if lure.steps_from(game.goose) is not none { return @reply_along(lure, survey, :walks) }
  }

  @reply_along(Trail(game.village, post), survey, guess)
}

// The goose takes any step along the trail or stays put, as the guess allows. It stays if it has no
// such step, and whichever it does, it could catch him a step away instead.
fn Scene.reply_along(self, trail: Trail, survey: Survey, guess: Guess) -> Reply {
  var danger = CornerSet.empty(), next = CornerSet.empty()
  for from in grid.all_corners {
    if not @geese.has(from) { continue }
    steps = survey.exits[from].list.filter(to => guess.may_walk and trail.leads(from, to))
    if guess.may_stay or steps.is_empty() { next = next.plus(from) }
    for to in steps { next = next.plus(to) }
    for to in survey.exits[from].list { danger = danger.plus(to) }
  }

  Reply { danger, next: Scene { ..self, geese: next } }
}
