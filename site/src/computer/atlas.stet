// Looking ahead meets the same few arrangements of the gates again and again, so an atlas keeps
// what has been worked out about each. Only the computer's players use one. The shading never does.
import ../rules/game { Game }
import ../rules/grid { Corner }
import ../rules/solver { Solution, solve }
import ../rules/timetable { Timetable }
import ../rules/village { Village }
import ./routes { distances }

// A shut gate costs the goose one turn.
const honk_cost = 1

type Chart {
  solution: Solution,
  goose_distances: List<List<Int>>,
  // These are by the crust's corner.
  timetables: Map<Corner, Timetable> = Map(),
}
  claim every _, timetable in @timetables { identical(timetable.village, @solution.village) }

pub type Atlas { charts: Map<Village, Chart> }

// How things stand for the baker, given whose turn it is.
pub data Outlook {
  // The turns in which the goose can force a catch, with the gates and the crust as they stand.
  catch_in: Int?,
  // The turns that the goose would take to reach him if he stood still.
  lead: Int,
}

pub fn Atlas.new() -> Atlas { Atlas { charts: Map() } }

pub fn Atlas.chart_count(self) -> Int { @charts.size }

pub fn Atlas.outlook(edit self, game: Game) -> Outlook {
  if game.winner() == :goose { return Outlook { catch_in: 0, lead: 0 } }
  if edit @charts.get(game.village) is some(chart) { return chart.outlook(game) }
  @charts.get_or_insert(game.village, Chart(game.village)).outlook(game)
}

fn Chart.new(village: Village) -> Chart {
  Chart {
    solution: solve(village),
    goose_distances: grid.all_corners.map(
      from => distances(village, from, shut_gates: :extra_cost(honk_cost))
    ),
  }
}

fn Chart.outlook(edit self, game: Game) -> Outlook {
  Outlook { catch_in: @catch_in(game), lead: @goose_distances[game.goose][game.baker] }
}

fn Chart.catch_in(edit self, game: Game) -> Int? {
  if game.crust is :on_ground(crust) and game.is_lured() {
    if not (@timetables.get(crust) is some(known) and known.covers(game.goose)) {
      @timetables[crust] = Timetable(@solution, crust, game.goose)
    }

    timetable = @timetables[crust]
    return match game.turn {
      :baker =>
        timetable.turns_to_catch_after_his_move(@solution.survey, game.fed, game.baker, game.goose)
      :goose => timetable.turns_to_catch(game.fed, game.baker, game.goose)
    }
  }

  match game.turn {
    :baker => @solution.turns_to_catch_after_his_move(game.fed, game.baker, game.goose)
    :goose => @solution.turns_to_catch(game.fed, game.baker, game.goose)
  }
}
