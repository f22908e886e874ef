// The last word on whether a strategy wins. The search for a defeat is too intricate to trust, so
// it has to back a "no defeat" with a ranking, which this module confirms in linear time.

part proofs/certificate

import ./numbered { Game, Player, favored_by }
import ./plays
import ./proofs/loops { favors, priority_of }

// Some of a game's states, in an order that shows that the player wins every loop among them. Each
// move that the strategy allows goes either to an earlier state, or to one whose priority favors
// the player and is at least that of every state from the move's source up to it.
pub data Ranking {
  order: List<u32>,
  // Where each of the game's states is in `order`. It means nothing for those that aren't there.
  positions: List<u32>,
}

pub fn confirms(
  game: Game,
  player: Player,
  choices: [u32?],
  starts: [Int],
  ranking: Ranking,
) -> Bool {
  // A strategy that's confirmed can't be beaten from any of the starts, whatever the ranking holds.
  claim if result {
    every start in starts { plays.wins_from(game, player, choices, start) }
  }

  if not starts.all(start => ranking.has(game, start)) { return false }

  priorities = ranking.order.map(state => game.priority(state))
  floors = floors_of(priorities)
  for state in ranking.order {
    if not confirms_state(game, player, choices, ranking, floors, state) { return false }
  }

  proof sound_rankings_win(game, player, choices, ranking)
  true
}

fn confirms_state(
  game: Game,
  player: Player,
  choices: [u32?],
  ranking: Ranking,
  floors: [Size],
  state: u32,
) -> Bool {
  proved require are_floors(game, ranking, floors)
  claim if result { is_sound_at(game, player, choices, ranking, state) }

  if game.winner_at(state) is some(winner) { return winner == player }

  moves = game.arena.moves.successors(state)
  if game.arena.owners[state] != player {
    return moves.all(target => confirms_move(game, player, ranking, floors, state, target))
  }

  choices[state] is some(choice)
    and moves.has(choice)
    and confirms_move(game, player, ranking, floors, state, choice)
}

fn confirms_move(
  game: Game,
  player: Player,
  ranking: Ranking,
  floors: [Size],
  from: u32,
  to: u32,
) -> Bool {
  if not ranking.has(game, from) or not ranking.has(game, to) { return false }

  (source, target) = (ranking.positions[from], ranking.positions[to])
  target < source or (favored_by(game.priority(to)) == player and floors[target] <= source)
}

fn Ranking.has(self, game: Game, state: Int) -> Bool {
  0 <= state < game.state_count()
    and @positions.get(state) is some(position)
    and @order.get(position) is some(found)
    and found == state
}

// For each position, returns where the run of priorities that are no higher than its own begins.
fn floors_of(priorities: [Int]) -> List<Size> {
  claim result.size == priorities.size
  claim every top in 0..result.size {
    every at in result[top]..top { priorities[at] <= priorities[top] }
  }

  var floors = List<Size>()
  for position, priority in priorities {
    // A run that's jumped over is never visited again, so this is linear in all.
    var floor: Size = position
    while floor > 0 and priorities[floor - 1] <= priority { floor = floors[floor - 1] }

    floors.push(floor)
  }

  floors
}
