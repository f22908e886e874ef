import games { Arena, Player }
import random
import ./helpers { moves_of }
import ./model { Goal, Model, State }

// Both players can't win from one state, so this also shows that the winners are right.
fn expect_solved(model: Model) {
  solution = model.game().solve()
  strategy = List.filled_by(model.states.size, state => solution.winning_move(state))

  for state, State { owner, .. } in model.states {
    winner = solution.winner(state) else panic("every state has a winner")
    expect model.always_wins(winner, strategy, state)
    expect Player.all.all(player => solution.region(player).has(state) == (player == winner))
    expect (strategy[state] is not none) == (owner == winner and model.ending(state) is none)
  }
}

test "each state's winner beats every opponent, in random games" {
  goal = each(Goal.all)
  var rng = random.new(1)
  for round in 0..3000 { expect_solved(Model.random(edit rng, goal, round % 12)) }
}

test "each state's winner beats every opponent, whatever the priorities" (
  states: [(Player, Int, [u8; 2])],
) {
  expect_solved(Model {
    goal: :parity,
    states: states.first_items(10).map(((owner, label, moves)) => State {
      owner,
      label,
      moves: moves.map(move => Int(move) % min(states.size, 10)),
    }),
  })
}

test "only the priorities that recur count, and the highest of those decides" {
  (low, high, winner) = each(
    (1, 2, Player.hero),
    (2, 3, Player.rival),
    (-2, -1, Player.rival),
    (Int.min_value(), Int.max_value(), Player.rival),
    (Int.min_value(), Int.min_value(), Player.hero),
  )

  // State 0 is passed once, and then 1 and 2 alternate.
  arena = Arena<Int>.new([0, 1, 2], _ => :hero, state => [1 + state % 2])
  solution = arena.parity(state => [each(1000, 1001), low, high][state]).solve()
  expect solution.region(winner) == [0, 1, 2]
}

test "the player who takes the last stone wins, unless the pile is a multiple of 4" {
  arena = Arena<(Int, Bool)>.explore(
    [(21, true)],
    ((_, is_heros_turn)) => if is_heros_turn { :hero } else { :rival },
    ((pile, is_heros_turn)) => List.filled_by(min(pile, 3), i => (pile - i - 1, not is_heros_turn)),
  )

  solution = arena.reachability(state => state == (0, false)).solve()
  for (pile, is_heros_turn) in arena.states() {
    is_won_by_mover = pile % 4 != 0
    expect (solution.winner((pile, is_heros_turn)) == :hero) == (is_won_by_mover == is_heros_turn)
    if is_won_by_mover {
      expect solution.winning_move((pile, is_heros_turn)) == (pile - pile % 4, not is_heros_turn)
    }
  }
}

test "a player who can't move loses, unless the goal has ended the play" {
  owner = each(Player.all)
  arena = Arena<Int>.new([0], _ => owner, _ => [])
  expect arena.reachability(_ => false).solve().winner(0) == model.other(owner)
  expect arena.safety(_ => true).solve().winner(0) == model.other(owner)
  expect arena.parity(_ => each(0, 1)).solve().winner(0) == model.other(owner)
  expect arena.reachability(_ => true).solve().winner(0) == :hero
  expect arena.safety(_ => false).solve().winner(0) == :rival
}

test "a strategy makes progress, though waiting would keep the win in hand" {
  arena = Arena<Int>.new([0, 1, 2], _ => :hero, state => [state, 0, min(state + 1, 2)])
  solution = arena.reachability(state => state == 2).solve()
  expect [0, 1, 2].map(state => solution.winning_move(state)) == [1, 2, none]
}

test "a state that isn't in the arena has no winner and no move" {
  solution = Arena<Int>.new([1], _ => :hero, _ => [1]).safety(_ => true).solve()
  expect solution.winner(2) is none and solution.winning_move(0) is none
}

test "each state's winner beats every opponent, in every parity game of three states" {
  set_time_limit(120s)

  // Each state has one of 2 owners, 3 priorities and 8 sets of moves.
  kinds = List.filled_by(48, n => State {
    owner: Player.all[n % 2],
    label: n / 2 % 3,
    moves: [0, 1, 2].filter(target => ((n / 6) >> target) & 1 == 1),
  })

  for a in kinds {
    for b in kinds {
      for c in kinds { expect_solved(Model { goal: :parity, states: [a, b, c] }) }
    }
  }
}

test "the order in which states are listed changes no winner and no move" {
  goal = each(Goal.all)
  var rng = random.new(8)
  for round in 0..300 {
    model = Model.random(edit rng, goal, round % 30)
    var listed = List.filled_by(2 * model.states.size, at => at / 2)
    rng.shuffle(edit listed)

    (plain, shuffled) = (model.game().solve(), model.game_of(listed).solve())
    for state in listed {
      expect shuffled.winner(state) == plain.winner(state)
      expect shuffled.winning_move(state) == plain.winning_move(state)
    }
  }
}

test "exploring goes on past a target, and what lies beyond it is solved too" {
  arena = Arena<Int>.explore([3], _ => :hero, state => if state == 0 { [] } else { [state - 1] })
  expect arena.states() == [0, 1, 2, 3]

  solution = arena.reachability(state => state == 2).solve()
  expect solution.region(:hero) == [2, 3] and solution.region(:rival) == [0, 1]
  expect moves_of(solution) == [(3, 2)]
}
