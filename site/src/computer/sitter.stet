// Gets the baker round a goose that sits at a post and waits for him. Such a goose can be foreseen,
// so this finds the shortest way to finish. Each move along it leaves a shorter one, and so he
// needn't remember it.
import ../rules/corner_set { CornerSet }
import ../rules/deliveries { Fed, everybody }
import ../rules/game { Crust, Game, Move }
import ../rules/grid { Corner }
import ../rules/survey { Survey }
import ../rules/trail { Trail }
import ./routes { distances, hungry_doors, unreachable }

// What the goose might do once it has eaten. He allows for both if he can.
table Guess | goes_back: Bool | stays: Bool {
  either    | true            | true
  returns   | true            | false
  settles   | false           | true
}

// A goose chooses among ties, so he keeps clear of every corner that it might be on.
data Scene { crust: Crust, geese: CornerSet }

// The corners where the goose could catch him now, and the scene after its turn.
data Reply { danger: CornerSet, next: Scene }

data Stage { baker: Corner, fed: Fed, scene: Scene }

// Returns his next move, or none if he can't finish in time.
pub fn way_round(game: Game, post: Corner) -> Move? {
  require game.turn == :baker and not game.is_over()

  survey = Survey(game.village)
  for guess in Guess.all {
    if search(game, survey, post, guess) is some(move) { return move }
    if game.goose == post and game.crust == :eaten { break }
  }

  none
}

fn search(game: Game, survey: Survey, post: Corner, guess: Guess) -> Move? {
  fed_before_toss = fed_without_help(game, survey)
  scene = Scene { crust: game.crust, geese: CornerSet.empty().plus(game.goose) }
  var replies = Map<Scene, Reply>(), seen = Set<Stage>()

  // Each stage has the first of the moves that lead to it.
  var stages: List<(Stage, Move?)> = [(Stage { baker: game.baker, fed: game.fed, scene }, none)]
  for _ in 0..game.turns_left(:baker) {
    var later = List<(Stage, Move?)>()
    for (stage, first) in stages {
      for (move, moved) in stage.options(survey, may_toss: stage.fed == fed_before_toss) {
        if moved.fed == everybody { return first else move }
        if not replies.has(moved.scene) {
          replies[moved.scene] = moved.scene.reply(game, survey, post, guess)
        }

        reply = replies[moved.scene]
        next = Stage { ..moved, scene: reply.next }
        if not reply.danger.has(next.baker) and seen.add(next) {
          later.push((next, first else move))
        }
      }
    }

    stages = later
  }

  none
}

// He saves the crust until he has called at every door that the goose doesn't keep him from.
fn fed_without_help(game: Game, survey: Survey) -> Fed {
  costs = distances(
    game.village,
    game.baker,
    shut_gates: :impassable,
    corners: :forbidden(survey.exits[game.goose].list),
  )
  var fed = game.fed
  for door in hungry_doors(game) {
    if costs[door] < unreachable { fed = survey.visits[fed][door] }
  }

  fed
}

// Each step, wait or toss, with how it leaves things before the goose replies.
fn Stage.options(self, survey: Survey, may_toss: Bool) -> List<(Move, Stage)> {
  var options = List<(Move, Stage)>()
  exits = survey.exits[@baker]
  for to in exits.list {
    if @scene.geese.has(to) { continue }
    move = if to == @baker { Move.wait } else { Move.step(to) }
    options.push((move, Stage { ..self, baker: to, fed: survey.visits[@fed][to] }))
  }

  if not may_toss or @scene.crust != :in_basket { return options }
  for to in grid.all_corners {
    if to != @baker and not @scene.geese.has(to) and survey.exits[to].set.overlaps(exits.set) {
      options.push((:toss(to), Stage { ..self, scene: Scene { ..@scene, crust: :on_ground(to) } }))
    }
  }

  options
}

fn Scene.reply(self, game: Game, survey: Survey, post: Corner, guess: Guess) -> Reply {
  var trail = Trail(game.village, post), walks = guess.goes_back, stays = guess.stays
  geese = grid.all_corners.filter(corner => @geese.has(corner))
  if @crust is :on_ground(crust) {
    if @geese.has(crust) {
      return Reply { danger: CornerSet.empty(), next: Scene { ..self, crust: :eaten } }
    }

    lure = Trail(game.village, crust)
    if lure.steps_from(geese[0]) is not none { (trail, walks, stays) = (lure, true, false) }
  }

  var danger = CornerSet.empty(), next = CornerSet.empty()
  for from in geese {
    steps = survey.exits[from].list.filter(to => walks and trail.leads(from, to))
    if stays or steps.is_empty() { next = next.plus(from) }
    for to in steps { next = next.plus(to) }
    for to in survey.exits[from].list { danger = danger.plus(to) }
  }

  Reply { danger, next: Scene { ..self, geese: next } }
}
