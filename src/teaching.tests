import random { Rng }
import ./game { Player }
import ./goals
import ./sound_change { Context, Outcome, Pattern, SoundChange }
import ./sounds { Group, Shift, Sound }

const sample: Str = embed "../samples/rivertown.json"

// The sample names none of the settings, so this has every default.
fn default_game() -> Game {
  new = json.decode<NewGame>(sample)
  town = setup.build_city(new.words, new.neighborhoods, new.contacts)
  new.to_game(town, teacher: "tess", code: "C", now: Moment.epoch())
}

fn pick<T: Copy>(edit rng: Rng, options: [T]) -> T {
  rng.choice(options) else panic("there are options")
}

fn any_change(edit rng: Rng) -> SoundChange {
  groups = Group.all.map(group => Pattern.any_of(group))
  contexts = groups.map(group => Context.next_to(group)) + [Context.edge, Context.anything]
  shifts = Shift.all.map(shift => Outcome.shifted(shift))
  SoundChange {
    sound: if rng.chance(0.5) {
      pick(edit rng, groups)
    } else {
      :exactly(pick(edit rng, Sound.all))
    },
    becomes: if rng.chance(0.5) {
      pick(edit rng, shifts)
    } else {
      :replaced(pick(edit rng, Sound.all))
    },
    after: if rng.chance(0.5) { pick(edit rng, contexts) } else { :anything },
    before: if rng.chance(0.5) { pick(edit rng, contexts) } else { :anything },
  }
}

fn score(game: Game, player: Player) -> Int { player.goal.progress(game.city, player.home).score() }

// The player previews ten changes that they may make, and launches the best.
fn take_turn(edit game: Game, edit player: Player, edit rng: Rng) {
  var previews = List<(Int, SoundChange)>()
  while previews.size < 10 {
    change = any_change(edit rng)
    if game.objection_to(change, player.home) is not none { continue }
    var trial = copy game
    _ = trial.city.launch(player.home, change)
    previews.push((score(trial, player), change))
  }

  (_, best) = previews.max_by(preview => preview.0) else panic("there are previews")
  _ = game.launch(edit player, best, Moment.epoch())
}

// The final scores of a class of 24, who each use all of their launches, on days of their choosing.
fn play_class(seed: Int) -> List<Int> {
  var rng = random.new(seed), game = default_game(), players = List<Player>()
  for number in 0..24 {
    home = number % game.city.neighborhoods.size
    goal = pick(edit rng, goals.choices(game.city, home))
    players.push(Player { name: "{number}", home, goal })
  }

  while not game.is_over() {
    for edit player in players {
      launches_left = game.launches_each - player.launched.size
      if rng.below(game.nights_left()) < launches_left {
        take_turn(edit game, edit player, edit rng)
      }
    }

    game.end_generation(game.city.generation, Set(), Moment.epoch())
  }

  players.map(player => score(game, player))
}

// At least one player in twenty meets their goal, and the mean score is at least 50.
test "a full class can win with the default settings" {
  set_time_limit(120s)
  scores = List.filled_by(30, seed => play_class(seed)).flat_map(class => copy class)
  expect 20 * scores.count(points => points == 100) >= scores.size
  expect scores.sum() >= 50 * scores.size
}
