import games { Arena, Defeat, Player }
import random
import ./helpers { Choices, random_move }
import ./model { Goal, Model }

test "the checker accepts every solution, in random games" {
  goal = each(Goal.all)
  var rng = random.new(2)
  for round in 0..1000 {
    game = Model.random(edit rng, goal, round % 80).game()
    expect game.check(game.solve()) succeeds
  }
}

test "the checker rejects just the strategies that can be beaten, and shows how" {
  goal = each(Goal.all)
  var rng = random.new(3), accepted = 0, rejected = 0
  for round in 0..6000 {
    model = Model.random(edit rng, goal, 1 + round % 10)
    player = Player.all[rng.below(2)]
    region = List.filled_by(1 + rng.below(2), _ => rng.below(model.states.size))
    strategy = model.states.map(state => random_move(edit rng, state.moves, model.states.size))

    defeat = defeat_of(model, player, region, strategy)
    expect (defeat is none) == region.all(start => model.always_wins(player, strategy, start))
    if defeat is some(found) {
      expect found.loser == player and region.has(found.play[0])
      expect_beats(found, model, strategy)
      rejected += 1
    } else {
      accepted += 1
    }
  }

  expect accepted > 1000 and rejected > 1000
}

test "a strategy is asked only where it has to move, and at most once, in random games" {
  goal = each(Goal.all)
  var rng = random.new(8), spared = 0
  for round in 0..6000 {
    model = Model.random(edit rng, goal, 1 + round % 10)
    player = Player.all[rng.below(2)]
    region = List.filled_by(rng.below(4), _ => rng.below(model.states.size))
    strategy = model.states.map(state => random_move(edit rng, state.moves, model.states.size))

    var asked = List<Int>(), is_beaten = false
    model.game().check_strategy(player, region, state => {
      asked.push(state)
      strategy[state]
    }) catch :beaten(_) {
      is_beaten = true
    }

    turns = model.turns(player, strategy, region)
    expect asked.all(state => turns.has(state)) and Set.of(asked).size == asked.size
    expect is_beaten or asked.sorted() == turns
    if 0 < turns.size < model.states.count(state => state.owner == player) { spared += 1 }
  }

  expect spared > 1000
}

test "one losing state spoils a region, wherever it's listed" {
  goal = each(Goal.all)
  var rng = random.new(6), late_rejections = 0
  for round in 0..300 {
    model = Model.random(edit rng, goal, 1 + round % 12)
    solution = model.game().solve()
    strategy = List.filled_by(model.states.size, state => solution.winning_move(state))
    player = Player.all[rng.below(2)]
    var won = solution.region(player)
    rng.shuffle(edit won)
    expect defeat_of(model, player, won, strategy) is none

    for lost in solution.region(player.opponent()) {
      at = rng.below(won.size + 1)
      defeat = defeat_of(model, player, won[..at] + [lost] + won[at..], strategy)
      expect defeat is some(found) and found.play[0] == lost
      if at >= 4 { late_rejections += 1 }
    }
  }

  expect late_rejections > 20
}

test "a solution is accepted for a changed game just if it still wins everywhere" {
  goal = each(Goal.all)
  var rng = random.new(7), accepted = 0, rejected = 0
  for round in 0..2000 {
    var model = Model.random(edit rng, goal, 1 + round % 10)
    size = model.states.size
    solution = model.game().solve()
    strategy = List.filled_by(size, state => solution.winning_move(state))
    model.states[rng.below(size)] = Model.random(edit rng, goal, size).states[0]

    still_wins = Player.all.all(player => {
      solution.region(player).all(start => model.always_wins(player, strategy, start))
    })

    model.game().check(solution) catch :beaten(defeat) {
      expect not still_wins and solution.winner(defeat.play[0]) == defeat.loser
      expect_beats(defeat, model, strategy)
      rejected += 1
      continue
    }

    expect still_wins
    accepted += 1
  }

  expect accepted > 300 and rejected > 300
}

fn defeat_of(model: Model, player: Player, region: [Int], strategy: Choices) -> Defeat<Int>? {
  model.game().check_strategy(player, region, state => strategy[state]) catch :beaten(defeat) {
    return defeat
  }

  none
}

// Replays a defeat on the model.
fn expect_beats(defeat: Defeat<Int>, model: Model, strategy: Choices) {
  Defeat { loser, play, ending } = defeat
  helpers.expect_followed(play, model, loser, strategy)

  match ending {
    :lost => expect model.ending(play[play.size - 1]) == loser.opponent()
    :no_legal_move => helpers.expect_no_legal_move(play, model, loser, strategy)
    :loops_from(at) => {
      helpers.expect_loop(play, at)
      expect model.loop_winner(play[at..]) == loser.opponent()
    }
  }
}

test "a losing loop is found inside a larger one that wins" {
  // The rival can go round 4, 3, 2, or skip the 4.
  arena =
    Arena<Int>.new([2, 3, 4], _ => :rival, state => if state == 2 { [4, 3] } else { [state - 1] })
  expect arena.parity(state => state).check_strategy(:hero, [4], _ => none) fails :beaten(Defeat {
    loser: :hero,
    play: [4, 3, 2, 3],
    ending: :loops_from(1),
  })
}

test "the defeat that's shown is the nearest, and ties go by the order of the region and the moves" {
  moves: List<List<Int>> = [[1, 4, 3], [2], [], [], []]
  game =
    Arena<Int>.new([0, 1, 2, 3, 4], _ => :rival, state => moves[state]).safety(state => state < 2)
  expect game.check_strategy(:hero, [0], _ => none) fails :beaten(Defeat { play: [0, 4], .. })
  expect game.check_strategy(:hero, [1, 0], _ => none) fails :beaten(Defeat { play: [1, 2], .. })
  expect game.check_strategy(:hero, [0, 3, 2], _ => none) fails :beaten(Defeat { play: [3], .. })
}

test "putting off the target forever is a defeat" {
  game = Arena<Int>.new([0, 1], _ => :hero, _ => [0, 1]).reachability(state => state == 1)
  game.check_strategy(:hero, [0, 1], _ => 1)
  expect game.check_strategy(:hero, [0, 1], _ => 0) fails :beaten(Defeat {
    loser: :hero,
    play: [0, 0],
    ending: :loops_from(0),
  })
}

test "an unknown state is refused, wherever it's listed" {
  game = Arena<Int>.new([0, 1, 2, 3], _ => :hero, state => [state]).safety(_ => true)
  var region: List<Int> = [0, 1, 2, 3]
  region.insert(each(0..5), 9)
  expect game.check_strategy(:hero, region, state => state) fails :unknown_state(9)
}

test "another game's solution is rejected" {
  small = Arena<Int>.new([0], _ => :hero, state => [state])
  large = Arena<Int>.new([0, 1], _ => :hero, state => [state])
  expect large.safety(_ => true).check(small.safety(_ => true).solve()) fails :no_winner(1)
  expect small.safety(_ => true).check(large.safety(_ => true).solve()) fails :unknown_state(1)

  (claimed, real) = each((0, 1), (1, 0))
  expect small.parity(_ => real).check(small.parity(_ => claimed).solve()) fails :beaten(_)
}

test "the checker accepts every solution, when each state has its own priority" {
  var rng = random.new(4)
  for size in 0..300 {
    var model = Model.random(edit rng, :parity, size)
    for number in 0..size { model.states[number].label = number }
    game = model.game()
    expect game.check(game.solve()) succeeds
  }
}

// The model's states are their own numbers, which would hide a mix-up between the two.
test "renaming the states changes no winner and no verdict" {
  var rng = random.new(5)
  for round in 0..1000 {
    model = Model.random(edit rng, :parity, 1 + round % 10)
    var names = List.filled_by(model.states.size, number => "state {number}")
    rng.shuffle(edit names)
    numbers = Map.of_pairs(List.filled_by(names.size, number => (names[number], number)))
    renamed = Arena<Text>
      .new(
        names,
        name => model.states[numbers[name]].owner,
        name => model.states[numbers[name]].moves.map(target => names[target]),
      )
      .parity(name => model.states[numbers[name]].label)

    solution = renamed.solve()
    strategy = names.map(name => solution.winning_move(name).map(move => numbers[move]))
    for number, name in names {
      winner = solution.winner(name) else panic("every state has a winner")
      expect model.always_wins(winner, strategy, number)
      expect renamed.check_strategy(winner, [name], state => solution.winning_move(state)) succeeds
      expect renamed.check_strategy(
        winner.opponent(),
        [name],
        state => solution.winning_move(state),
      ) fails :beaten(_)
    }
  }
}
