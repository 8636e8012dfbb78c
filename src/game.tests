import random
import ./model { Model }
import ./parser
import ./random_levels { each_level }

const one_knife = """
  pot salt 0
  tool knife
  cook Ada Bo
    salt += 1
    grab knife
    drop knife
  """

fn cost(schedule: [CookId]) -> Int { Game.replay(parser.parse(one_knife), schedule).interruptions }

test "the first move is free, and so is carrying on" { expect cost([1, 1, 1]) == 0 }
test "leaving a cook who has finished is free" { expect cost([0, 0, 0, 1]) == 0 }
test "leaving a cook who has to wait is free" { expect cost([0, 0, 1, 0]) == cost([0, 0, 1]) }
test "leaving a cook who could carry on costs one each time" { expect cost([0, 1, 0]) == 2 }

test "a cook who's going round in circles can be moved, and costs one to leave" {
  level = parser.parse("pot a 0\ncook Ada\ncheck a\nif seen = 0 go to 1\ncook Bo\na = 1")
  game = Game.replay(level, [0, 0, 0, 0, 1, 0, 0])
  expect game.outcome == :served and game.interruptions == 1
}

test "a replay names the first move that can't be made" {
  expect cost([2]) fails IllegalMove { number: 1, cook: 2, refusal: :no_such_cook }
  expect cost([0, 0, 1, 1]) fails IllegalMove { number: 4, cook: 1, refusal: :waiting }
  expect cost([0, 0, 0, 0]) fails IllegalMove { number: 4, cook: 0, refusal: :finished }
  expect cost([0, 0, 0, 1, 1, 1, 1]) fails IllegalMove { number: 7, refusal: :dinner_is_over, .. }
}

// Makes the same random moves in a game and in the model, and compares them after each.
fn play_at_random(level: Level, edit rng: random.Rng) -> (Game, Model) {
  var game = Game.new(level), plain = Model.new(level)
  expect (game.outcome is :ruined(_)) == plain.is_ruined(level)
  while game.outcome is :cooking and game.schedule.size < 30 {
    movers = plain.movers(level)
    for cook in 0..5 {
      expect (game.refusal(CookId(cook)) is none) == movers.has(CookId(cook))
    }

    before = game
    mover = movers[rng.below(movers.size)]
    game.play(mover)
    plain.play(level, mover)
    expect game.interruptions == plain.interruptions
    expect (game.outcome is :ruined(_)) == plain.is_ruined(level)
    expect plain.is_ruined(level) or game.kitchen.pots[..2].map(amount => Int(amount)) == plain.pots
    expect plain.is_ruined(level) or game.kitchen.wearer() == plain.wearer

    var again = Game.replay(level, game.schedule)
    expect again == game
    again.undo()
    expect again == before
  }

  (game, plain)
}

test "every move agrees with the model, with a replay, and with undoing it" (seed: u64) {
  var rng = random.new(seed)
  _ = play_at_random(each_level([:looping, :spinning], edit rng), edit rng)
}

test "after a deadlock, no schedule could have got dinner served" (seed: u64) {
  var rng = random.new(seed)
  level = each_level([:spinning], edit rng)
  (game, plain) = play_at_random(level, edit rng)
  if game.outcome != :ruined(:deadlock) { return }
  for position, _ in model.walk(level, plain, _ => true) { expect not position.is_over(level) }
}
