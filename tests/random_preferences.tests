// Solving with a preference, in random games, against the model that plays them out.

import games { Player, Solution }
import random
import ./helpers { Choices }
import ./model { Goal, Model, State }

// A game, and a preference for each state.
data Sample { model: Model, preferred: Choices }

// Most preferences are legal moves. The rest are missing, or go anywhere, even to no state.
fn Sample.random(edit rng: random.Rng, goal: Goal, size: Size) -> Sample {
  model = Model.random(edit rng, goal, size)
  preferred = model.states.map(state => match rng.below(6) {
    0 => none
    1 => some(rng.below(size + 1))
    else => copy rng.choice(state.moves)
  })

  Sample { model, preferred }
}

fn Sample.solve(self) -> Solution<Int> {
  @model.game().solve_preferring(state => @preferred[state])
}

fn Sample.moves_in(self, solution: Solution<Int>) -> Choices {
  List.filled_by(@preferred.size, state => solution.winning_move(state))
}

// The states that the player owns and wins, where they prefer a legal move to a state that they
// win.
fn Sample.usable(self, player: Player) -> List<Int> {
  won = @model.game().solve().region(player)
  won.filter(state => {
    State { owner, moves, .. } = @model.states[state]
    owner == player
      and @model.ending(state) is none
      and @preferred[state] is some(to)
      and moves.has(to)
      and won.has(to)
  })
}

// Whether any strategy that makes the preferred moves of these states wins from the start.
fn Sample.can_win(self, player: Player, kept: [Int], start: Int) -> Bool {
  var strategies: List<Choices> = [[]]
  for state, State { owner, moves, .. } in @model.states {
    options: Choices = if kept.has(state) {
      [@preferred[state]]
    } else if owner == player and not moves.is_empty() {
      moves.map(to => some(to))
    } else {
      [none]
    }

    strategies = strategies.flat_map(begun => options.map(option => begun + [option]))
  }

  strategies.any(strategy => @model.always_wins(player, strategy, start))
}

test "whatever is preferred, each state has the same winner, who beats every opponent" {
  goal = each(Goal.all)
  var rng = random.new(1)
  for round in 0..2000 {
    sample = Sample.random(edit rng, goal, round % 12)
    (model, solution) = (sample.model, sample.solve())
    (plain, strategy) = (model.game().solve(), sample.moves_in(solution))

    model.game().check(solution)
    for state, State { owner, .. } in model.states {
      winner = plain.winner(state) else panic("every state has a winner")
      expect solution.winner(state) == winner and model.always_wins(winner, strategy, state)
      expect (strategy[state] is not none) == (owner == winner and model.ending(state) is none)
    }
  }
}

test "a preferred move is made wherever its owner can win by making all of theirs" {
  goal = each(Goal.all)
  var rng = random.new(2)
  for round in 0..2000 {
    sample = Sample.random(edit rng, goal, round % 9)
    made = sample.moves_in(sample.solve())
    for player in Player.all {
      usable = sample.usable(player)
      for state in usable {
        expect made[state] == sample.preferred[state] or not sample.can_win(player, usable, state)
      }
    }
  }
}

test "no preference that's passed over could have been made along with those that are" {
  goal = each(Goal.all)
  var rng = random.new(4)
  for round in 0..4000 {
    sample = Sample.random(edit rng, goal, 4 + round % 8)
    made = sample.moves_in(sample.solve())
    for player in Player.all {
      usable = sample.usable(player)
      kept = usable.filter(state => made[state] == sample.preferred[state])
      for state in usable {
        expect kept.has(state) or not sample.can_win(player, kept + [state], state)
      }
    }
  }
}

test "preferring nothing gives the plain solution, and asks once where that has a move" {
  goal = each(Goal.all)
  var rng = random.new(3)
  for round in 0..1000 {
    size = round % 30
    game = Model.random(edit rng, goal, size).game()
    var asked = List<Int>()
    solution = game.solve_preferring(state => {
      asked.push(state)
      none
    })

    (plain, states) = (game.solve(), List.filled_by(size, state => state))
    expect states.all(state => solution.winner(state) == plain.winner(state))
    expect states.all(state => solution.winning_move(state) == plain.winning_move(state))
    expect asked.sorted() == states.filter(state => plain.winning_move(state) is not none)
  }
}
