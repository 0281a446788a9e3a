// The routes by which a class watches its city.
import error
import json { Json }
import server/http { Request, Response, SignedIn }
import server/verbs { Verbs }
import ./city { ChangeId, City, Place, Resisted }
import ./setup { ContactEntry }
import ./sound_change { SoundChange }
import ./sounds
import ./state { database, Role, State, Viewer }

pub fn add_routes(edit router: http.Router<Text>) {
  router.read("GET /games", list_games)
  router.read("GET /games/:id", show_game)
  router.read("GET /games/:id/neighborhoods", show_neighborhoods)
  router.read("GET /games/:id/changes", list_changes)
}

// ## The game

data GameSummary { id: Text, title: Text, role: Role }
data Games is Json { games: List<GameSummary> }

fn list_games(caller: SignedIn<Text>, request: Request) -> Games {
  database.read(request, state => Games {
    games: state.game_ids(caller).map(id => {
      viewer = state.viewer(caller, id)
      GameSummary { id, title: state.game(viewer).title, role: viewer.role }
    }),
  })
}

pub data PlayerView { name: Text, neighborhood: Text }

pub data GameView is Json {
  id: Text,
  title: Text,
  role: Role,
  code: Text?,  // only for the teacher
  open: Bool,
  generation: Int,
  nights_left: Int,
  next_night: Moment?,
  time_zone: Text,
  launches_each: Int,
  resists_each: Int,
  neighborhoods: List<Text>,
  contacts: List<ContactEntry>,
  players: List<PlayerView>,
}

fn show_game(caller: SignedIn<Text>, request: Request, id: Str) -> Response {
  database.read(request, state => game_reply(state, caller, id))
}

pub fn game_reply(state: State, caller: SignedIn<Text>, id: Str) -> Response {
  http.json_of(200, game_view(state, state.viewer(caller, id)))
}

pub fn game_view(state: State, viewer: Viewer) -> GameView {
  claim (result.code is not none) == (viewer.role is :teacher)

  game = state.game(viewer)
  GameView {
    id: viewer.game_id,
    title: game.title,
    role: viewer.role,
    code: if viewer.role is :teacher { game.code } else { none },
    open: game.is_open,
    generation: game.city.generation,
    nights_left: game.nights_left(),
    next_night: game.next_night,
    time_zone: game.time_zone,
    launches_each: game.launches_each,
    resists_each: game.resists_each,
    neighborhoods: game.city.names(),
    contacts: contact_entries(game.city),
    players: state.classmates(viewer)
      .map(mate => PlayerView { name: mate.name, neighborhood: game.city.name(mate.home) }),
  }
}

fn contact_entries(town: City) -> List<ContactEntry> {
  var entries = List<ContactEntry>()
  for a, here in town.neighborhoods {
    for b in a + 1..town.neighborhoods.size {
      amount = town.contact(a, b)
      if amount > 0 {
        entries.push(ContactEntry { between: (here.name, town.name(b)), amount })
      }
    }
  }

  entries
}

// ## How each neighborhood talks

data WordView { meaning: Text, original: Text, form: Text }
data SoundAlikes { form: Text, meanings: List<Text> }

// `adopted` has the numbers of its changes, in the order that it adopted them.
data NeighborhoodView {
  name: Text,
  adopted: List<Int>,
  resisted: List<Int>,
  words: List<WordView>,
  sound_alike: List<SoundAlikes>,
}

data Neighborhoods is Json { generation: Int, neighborhoods: List<NeighborhoodView> }

fn show_neighborhoods(caller: SignedIn<Text>, request: Request, id: Str) -> Response {
  database.read(request, state => neighborhoods_reply(state, caller, id))
}

pub fn neighborhoods_reply(state: State, caller: SignedIn<Text>, id: Str) -> Response {
  viewer = state.viewer(caller, id)
  town = state.game(viewer).city
  resisted = state.resisted(viewer)
  neighborhoods =
    List.filled_by(town.neighborhoods.size, place => neighborhood_view(town, place, resisted))
  http.json_of(200, Neighborhoods { generation: town.generation, neighborhoods })
}

fn neighborhood_view(town: City, place: Place, resisted: Resisted) -> NeighborhoodView {
  require place < town.neighborhoods.size
  spec history = town.neighborhoods[place].adopted.entry_list()
  claim result.name == town.neighborhoods[place].name
  claim result.adopted == history.map(entry => entry.key + 1)
  claim result.words.size == town.words.size
  claim every at, form in town.speech(place) {
    result.words[at].meaning == town.words[at].meaning
      and result.words[at].form == sounds.spell(form)
  }

  claim result.sound_alike.size == city.sound_alikes(town.speech(place)).size
  claim every at, group in city.sound_alikes(town.speech(place)) {
    result.sound_alike[at].meanings.size == group.size and every nth, word in group {
      result.sound_alike[at].meanings[nth] == result.words[word].meaning
        and result.sound_alike[at].form == result.words[word].form
    }
  }

  speech = town.speech(place)
  NeighborhoodView {
    name: town.name(place),
    adopted: town.neighborhoods[place].adopted.keys().map(id => change_number(id)),
    resisted: resisted.keys()
      .filter(((home, _)) => home == place)
      .map(((_, id)) => change_number(id))
      .sorted(),
    words: List.filled_by(speech.size, at => WordView {
      meaning: town.words[at].meaning,
      original: sounds.spell(town.words[at].original),
      form: sounds.spell(speech[at]),
    }),
    sound_alike: city.sound_alikes(speech).map(group => SoundAlikes {
      form: sounds.spell(speech[group[0]]),
      meanings: group.map(at => town.words[at].meaning),
    }),
  }
}

// ## Where each change has got to

// Players count from 1.
pub fn change_number(id: ChangeId) -> Int { id + 1 }

// The change whose number a client sent.
pub fn find_change(town: City, number: Str) -> ChangeId {
  claim if succeeds { result < town.launches.size }

  if number.to_u64() is some(sent) and 1 <= sent <= u64(town.launches.size) { return Int(sent) - 1 }
  fail error.new(404, "no change has that number")
}

pub data Arrival { neighborhood: Text, generation: Int, caught_from: Text? }
pub data ChangeView is Json { number: Int, change: SoundChange, reached: List<Arrival> }
data Changes is Json { changes: List<ChangeView> }

fn list_changes(caller: SignedIn<Text>, request: Request, id: Str) -> Response {
  database.read(request, state => changes_reply(state, caller, id))
}

pub fn changes_reply(state: State, caller: SignedIn<Text>, id: Str) -> Response {
  town = state.game(state.viewer(caller, id)).city
  changes = List.filled_by(town.launches.size, launched => change_view(town, launched))
  http.json_of(200, Changes { changes })
}

pub fn change_view(town: City, id: ChangeId) -> ChangeView {
  arrivals = town.neighborhoods.filter_map(here => {
    adoption = try here.adopted.get(id)
    Arrival {
      neighborhood: here.name,
      generation: adoption.generation,
      caught_from: adoption.source.map(source => copy town.name(source)),
    }
  })

  ChangeView {
    number: change_number(id),
    change: town.launches[id].change,
    reached: arrivals.sorted_by(arrival => arrival.generation),
  }
}
