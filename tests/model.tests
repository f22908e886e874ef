// A slow model of small games, which decides by playing them out. It's written from the rules, and
// uses nothing of the package's but its names for the players.

import games { Arena, Game, Player }
import random
import ./helpers { Choices, Rules }

pub type Goal = reachability | safety | parity

// A label is a priority. For the other goals, 0 marks a target or an unsafe state.
pub data State { owner: Player, label: Int, moves: List<Int> }

pub data Model { goal: Goal, states: List<State> }

// Returns a game that may have dead ends, self-loops and repeated moves.
pub fn Model.random(edit rng: random.Rng, goal: Goal, size: Size) -> Model {
  states = List.filled_by(size, _ => State {
    owner: Player.all[rng.below(2)],
    label: rng.below(7) - 2,
    moves: List.filled_by(
      if rng.below(12) == 0 { 0 } else { 1 + rng.below(3) },
      _ => rng.below(size),
    ),
  })

  Model { goal, states }
}

// The same game, for the package to solve.
pub fn Model.game(self) -> Game<Int> { @game_of(List.filled_by(@states.size, state => state)) }

// Its states can be listed in any order, and more than once.
pub fn Model.game_of(self, numbers: [Int]) -> Game<Int> {
  arena = Arena<Int>.new(numbers, state => @states[state].owner, state => @states[state].moves)
  match @goal {
    :reachability => arena.reachability(state => @states[state].label == 0)
    :safety => arena.safety(state => @states[state].label != 0)
    :parity => arena.parity(state => @states[state].label)
  }
}

// Who has won once the token is on this state, if anyone has.
pub fn Model.ending(self, state: Int) -> Player? {
  State { owner, label, moves } = @states[state]
  if @goal == :reachability and label == 0 { return :hero }
  if @goal == :safety and label == 0 { return :rival }
  if moves.is_empty() { other(owner) } else { none }
}

pub Model is Rules {
  fn owner(self, state: Int) -> Player { @states[state].owner }

  fn playable_moves(self, state: Int) -> List<Int> {
    if @ending(state) is none { @states[state].moves } else { [] }
  }
}

// Who wins if these states are repeated forever.
pub fn Model.loop_winner(self, states: [Int]) -> Player {
  match @goal {
    :reachability => :rival
    :safety => :hero
    :parity => {
      highest = states.map(state => @states[state].label).max() else panic("a loop has a state")
      if highest.floor_mod(2) == 0 { :hero } else { :rival }
    }
  }
}

// Whether a strategy wins from a start against every opponent. It's enough to try those that have
// one move for each state, since a win against such a strategy never has to pass a state twice.
pub fn Model.always_wins(self, player: Player, strategy: Choices, start: Int) -> Bool {
  @wins_after([start], player, strategy)
}

fn Model.wins_after(self, play: List<Int>, player: Player, strategy: Choices) -> Bool {
  state = play[play.size - 1]
  if @ending(state) is some(winner) { return winner == player }
  if play[..play.size - 1].find(state) is some(at) { return @loop_winner(play[at..]) == player }

  State { owner, moves, .. } = @states[state]
  if owner != player {
    return moves.all(next => @wins_after(play + [next], player, strategy))
  }

  strategy[state] is some(next) and moves.has(next) and @wins_after(play + [next], player, strategy)
}

// The states, in order, where the player has to move in some play that begins in the region and
// follows the strategy.
pub fn Model.turns(self, player: Player, strategy: Choices, region: [Int]) -> List<Int> {
  Set.of(region.flat_map(start => @turns_after([start], player, strategy))).keys().sorted()
}

fn Model.turns_after(self, play: List<Int>, player: Player, strategy: Choices) -> List<Int> {
  state = play[play.size - 1]
  if @ending(state) is not none or play[..play.size - 1].has(state) { return [] }

  State { owner, moves, .. } = @states[state]
  played = moves.filter(next => owner != player or strategy[state] == next)
  var turns = played.flat_map(next => @turns_after(play + [next], player, strategy))
  if owner == player { turns.push(state) }
  turns
}

pub fn other(player: Player) -> Player {
  if player == :hero { :rival } else { :hero }
}
