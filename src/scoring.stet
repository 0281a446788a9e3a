// The routes that show progress toward goals.
import json { Json }
import server/http { Request, Response, SignedIn }
import server/verbs { Verbs }
import ./city { City, Place }
import ./game { Game, Player }
import ./goals { Goal, Progress }
import ./sound_change { SoundChange }
import ./sounds
import ./state { database, State, Viewer }
import ./watching

// For a route that scores a goal, which is slow in a large game. The time is the default, but a
// route that doesn't state one gets 429 when more than eight slow requests share a core.
pub const whole_class_at_once = http.Options { time_limit: 30s }

pub fn add_routes(edit router: http.Router<Text>) {
  router.with(whole_class_at_once, group => {
    group.read("GET /games/:id/goal", show_goal)
    group.read("POST /games/:id/preview", preview)
  })

  router.read("GET /games/:id/results", show_results)
}

pub data Distinctive { from: Text, words: Int, needed: Int }
pub data Misheard { meaning: Text, heard_as: Text? }
pub data Understood { by: Text, words: Int, needed: Int, misheard: List<Misheard> }
pub data ProgressView { score: Int, distinctive: Distinctive, understood: Understood }

pub fn progress_view(town: City, goal: Goal, progress: Progress) -> ProgressView {
  ProgressView {
    score: progress.score(),
    distinctive: Distinctive {
      from: town.name(goal.rival),
      words: progress.distinctive.words,
      needed: progress.distinctive.needed,
    },
    understood: Understood {
      by: town.name(goal.audience),
      words: progress.understood.words,
      needed: progress.understood.needed,
      misheard: progress.misheard.map(mishearing => Misheard {
        meaning: town.words[mishearing.word].meaning,
        heard_as: mishearing.heard_as.map(other => town.words[other].meaning),
      }),
    },
  }
}

pub data Standing is Json {
  name: Text,
  neighborhood: Text,
  launched: List<Int>,
  launches_left: Int,
  resisting: List<Int>,
  resists_left: Int,
  goal: ProgressView,
}

fn standing(game: Game, player: Player, progress: Progress) -> Standing {
  Standing {
    name: player.name,
    neighborhood: game.city.name(player.home),
    launched: player.launched.map(id => watching.change_number(id)),
    launches_left: game.launches_each - player.launched.size,
    resisting: player.resisting.map(id => watching.change_number(id)).sorted(),
    resists_left: game.resists_each - player.resists_spent,
    goal: progress_view(game.city, player.goal, progress),
  }
}

// What a player is shown of their own goal.
pub fn own_standing(game: Game, player: Player) -> Standing {
  claim if player.goal.progress(game.city, player.home) returns progress {
    result.goal.score == progress.score()
      and result.goal.distinctive.words == progress.distinctive.words
      and result.goal.distinctive.needed == progress.distinctive.needed
      and result.goal.understood.words == progress.understood.words
      and result.goal.understood.needed == progress.understood.needed
  }

  standing(game, player, player.goal.progress(game.city, player.home))
}

fn show_goal(caller: SignedIn<Text>, request: Request, id: Str) -> Response {
  database.read(request, state => goal_reply(state, caller, id))
}

pub fn goal_reply(state: State, caller: SignedIn<Text>, id: Str) -> Response {
  goal_page(state, state.viewer(caller, id))
}

pub fn goal_page(state: State, viewer: Viewer) -> Response {
  http.json_of(200, own_standing(state.game(viewer), state.player(viewer.as_player())))
}

pub data Alteration { meaning: Text, from: Text, to: Text }
data Preview is Json { words: List<Alteration>, goal: ProgressView }

// What a change would do in the player's neighborhood today. It saves nothing, and is a POST only
// so that it takes the same body as a launch.
fn preview(caller: SignedIn<Text>, request: Request, id: Str, change: SoundChange) -> Response {
  database.read(request, state => preview_reply(state, caller, id, change))
}

pub fn preview_reply(
  state: State,
  caller: SignedIn<Text>,
  id: Str,
  change: SoundChange,
) -> Response {
  viewer = state.viewer(caller, id)
  player = state.player(viewer.as_player())
  http.json_of(200, preview_of(state.game(viewer), player, change))
}

fn preview_of(game: Game, player: Player, change: SoundChange) -> Preview {
  if game.objection_to(change, player.home) is some(refusal) { fail refusal.to_error() }

  var town = game.city
  _ = town.launch(player.home, change)
  Preview {
    words: alterations(game.city, town, player.home),
    goal: progress_view(town, player.goal, player.goal.progress(town, player.home)),
  }
}

// The words that a place says differently in `later`.
pub fn alterations(earlier: City, later: City, place: Place) -> List<Alteration> {
  require place < earlier.neighborhoods.size and place < later.neighborhoods.size
  require earlier.words.size == later.words.size
  spec was = earlier.speech(place)
  spec now = later.speech(place)
  claim result.size == range_list(0, now.size).count(at => was.get(at) != now.get(at))
  claim every at, form in now {
    if form != was[at] {
      result.has(Alteration {
        meaning: later.words[at].meaning,
        from: sounds.spell(was[at]),
        to: sounds.spell(form),
      })
    }
  }

  before = earlier.speech(place)
  var words = List<Alteration>()
  for at, form in later.speech(place) {
    if form == before[at] { continue }
    words.push(Alteration {
      meaning: later.words[at].meaning,
      from: sounds.spell(before[at]),
      to: sounds.spell(form),
    })
  }

  words
}

data Results is Json { players: List<Standing> }

fn show_results(caller: SignedIn<Text>, request: Request, id: Str) -> Response {
  database.read(request, state => results_reply(state, caller, id))
}

pub fn results_reply(state: State, caller: SignedIn<Text>, id: Str) -> Response {
  viewer = state.viewer(caller, id)
  players = ranking(state.game(viewer), state.final_players(viewer.as_teacher()))
  http.json_of(200, Results { players })
}

// The teacher is shown just what each player is, with the best score first.
fn ranking(game: Game, players: [Player]) -> List<Standing> {
  claim result.size == players.size
  claim every player in players {
    if own_standing(game, player) returns own { result.has(own) }
  }

  claim every at in 1..result.size { result[at - 1].goal.score >= result[at].goal.score }

  speeches = List.filled_by(game.city.neighborhoods.size, place => game.city.speech(place))
  standings =
    players.map(player => standing(game, player, player.goal.progress_among(speeches, player.home)))
  standings.sorted_by(row => (-row.goal.score, row.name[..]))
}
