// Checking that a strategy wins, or never loses, in a game with draws.

import games { Claim, ClaimRejection, Counterexample, DrawEnding, Player }
import random
import ./draw_model { DrawModel }
import ./helpers { Choices, Verdict, random_move, verdict_of }

const sample: DrawModel = DrawModel.sample()

// It panics at a dead end.
fn first_move(state: Int) -> Int? { sample.states[state].moves[0] }

fn verdict(
  model: DrawModel,
  player: Player,
  claimed: Claim,
  region: [Int],
  strategy: fn(Int) -> Int?,
) -> Verdict<ClaimRejection<Int>> {
  game = model.game()
  verdict_of((edit asked) => game.check_strategy(player, claimed, region, state => {
    asked.push(state)
    strategy(state)
  }))
}

fn broken(player: Player, play: List<Int>, ending: DrawEnding) -> ClaimRejection<Int> {
  :broken(Counterexample { player, play, ending })
}

test "a loop breaks only the claim to win" {
  expect verdict(sample, :hero, :never_loses, [3], first_move) == Verdict { asked: [3, 5] }
  expect verdict(sample, :hero, :wins, [3], first_move)
    == Verdict { asked: [3, 5], rejection: broken(:hero, [3, 4, 5, 5], :loops_from(2)) }
}

test "a drawn state breaks only the claim to win, and isn't asked about" {
  expect verdict(sample, :hero, :never_loses, [6], _ => 2) == Verdict { asked: [6] }
  expect verdict(sample, :hero, :wins, [6], _ => 2)
    == Verdict { asked: [6], rejection: broken(:hero, [6, 2], :drawn) }

  expect verdict(sample, :rival, :never_loses, [8], first_move) == Verdict { asked: [8] }
  expect verdict(sample, :rival, :wins, [8], first_move)
    == Verdict { asked: [8], rejection: broken(:rival, [8, 2], :drawn) }
}

test "a loss breaks both claims" {
  expect verdict(sample, :hero, each(Claim.all), [6], first_move)
    == Verdict { asked: [6], rejection: broken(:hero, [6, 1], :lost) }
}

test "a missing or illegal move breaks both claims" {
  answer = each<Int?>(0, 10, none)
  expect verdict(sample, :hero, each(Claim.all), [6], _ => answer)
    == Verdict { asked: [6], rejection: broken(:hero, [6], :no_legal_move) }
}

test "nothing is asked for an empty region, or one with an unknown state" {
  claimed = each(Claim.all)
  expect verdict(sample, :hero, claimed, [], first_move) == Verdict { asked: [] }
  expect verdict(sample, :hero, claimed, [3, 10], first_move)
    == Verdict { asked: [], rejection: :unknown_state(10) }
}

test "a rejection says how the claim is broken" {
  expect "{broken(:hero, [6, 1], :lost)}" == "the hero loses the play [6, 1]"
  expect "{broken(:hero, [6], :no_legal_move)}" == "the hero's strategy has no legal move after [6]"
  expect "{broken(:rival, [8, 2], :drawn)}" == "the rival only draws the play [8, 2]"
  expect "{broken(:hero, [4, 5, 5], :loops_from(1))}"
    == "the hero only draws the play [4, 5, 5], which repeats [5, 5] forever"
  expect "{ClaimRejection<Int>.unknown_state(10)}" == "10 isn't one of the game's states"
}

test "a claim is accepted just if no play breaks it, in random games" {
  claimed = each(Claim.all)
  var rng = random.new(2), accepted = 0, rejected = 0
  for round in 0..6000 {
    model = DrawModel.random(edit rng, 1 + round % 10)
    player = Player.all[rng.below(2)]
    region = List.filled_by(1 + rng.below(2), _ => rng.below(model.states.size))
    strategy = model.states.map(state => random_move(edit rng, state.moves, model.states.size))

    plays = region.flat_map(start => model.plays_after([start], player, strategy))
    breaking = plays.filter(play => model.breaks(play, player, claimed))
    turns = model.numbers().filter(state => {
      model.states[state].owner == player
        and model.ending(state) is none
        and plays.any(play => play.has(state))
    })

    Verdict { asked, rejection } = verdict(model, player, claimed, region, state => strategy[state])
    expect asked == turns and (rejection is none) == breaking.is_empty()
    if rejection is some(:broken(found)) {
      expect found.player == player and region.has(found.play[0])
      expect_breaks(found, model, claimed, strategy)
      rejected += 1
    } else {
      expect rejection is none
      accepted += 1
    }
  }

  expect accepted > 500 and rejected > 500
}

// Replays a counterexample on the model.
fn expect_breaks(found: Counterexample<Int>, model: DrawModel, claimed: Claim, strategy: Choices) {
  Counterexample { player, play, ending } = found
  helpers.expect_followed(play, model, player, strategy)

  last = play[play.size - 1]
  match ending {
    :lost => expect model.ending(last) == :won_by(player.opponent())
    :no_legal_move => helpers.expect_no_legal_move(play, model, player, strategy)
    :drawn => expect claimed == :wins and model.ending(last) == :drawn
    :loops_from(at) => {
      helpers.expect_loop(play, at)
      expect claimed == :wins
    }
  }
}
