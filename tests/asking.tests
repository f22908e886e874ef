// Where `check_strategy` asks a strategy for its move, in one small arena.

import games { Arena, Defeat, Ending, Game, Player, Rejection }
import ./helpers { Verdict, arena_of, verdict_of }

const moves: List<List<Int>> = [[1, 2], [], [3], [0]]

fn arena() -> Arena<Int> { arena_of(moves, [2]) }

fn reach_1() -> Game<Int> { arena().reachability(state => state == 1) }

// It panics at a dead end.
fn first_move(state: Int) -> Int? { moves[state][0] }

fn verdict(
  game: Game<Int>,
  player: Player,
  region: [Int],
  strategy: fn(Int) -> Int?,
) -> Verdict<Rejection<Int>> {
  verdict_of((edit asked) => game.check_strategy(player, region, state => {
    asked.push(state)
    strategy(state)
  }))
}

fn beaten(play: List<Int>, ending: Ending) -> Rejection<Int> {
  :beaten(Defeat { loser: :hero, play, ending })
}

test "a strategy isn't asked at a target, or where play never gets to" {
  expect verdict(reach_1(), :hero, [0], first_move) == Verdict { asked: [0] }
}

test "a state is asked about once, however it's reached and however often it's listed" {
  expect verdict(reach_1(), :hero, [2, 0, 2], first_move) == Verdict { asked: [0, 3] }
}

test "nothing is asked for an empty region, or one with an unknown state" {
  expect verdict(reach_1(), :hero, [], first_move) == Verdict { asked: [] }
  expect verdict(reach_1(), :hero, [0, 9], first_move)
    == Verdict { asked: [], rejection: :unknown_state(9) }
}

test "a play goes no further than a missing or illegal move" {
  answer = each<Int?>(3, 9, none)
  expect verdict(reach_1(), :hero, [0], _ => answer)
    == Verdict { asked: [0], rejection: beaten([0], :no_legal_move) }
}

test "a strategy isn't asked at a dead end" {
  expect verdict(arena().safety(_ => true), :hero, [0], first_move)
    == Verdict { asked: [0], rejection: beaten([0, 1], :lost) }
}

test "a strategy isn't asked at an unsafe state, even one with a move" {
  expect verdict(arena().safety(state => state != 3), :hero, [0], _ => 2)
    == Verdict { asked: [0], rejection: beaten([0, 2, 3], :lost) }
}

test "the rival's strategy is asked only about the rival's states" {
  game = arena().parity(state => Int(state == 2))
  expect verdict(game, :rival, [0, 2], first_move) == Verdict { asked: [2] }
}
