// Facts about winning that several proofs use.

part of plays

// The player's choice at a state of their own, if it's a state.
pub spec fn own_choice(game: Game, player: Player, choices: [u32?], state: Int) -> u32? {
  if game.arena.owners.get(state) != player { return none }
  if choices.get(state) is some(some(choice)) and is_state(game, choice) { choice } else { none }
}

// Two strategies that agree on the player's own states win from the same ones.
pub proof fn only_legal_choices_matter(game: Game, player: Player, a: [u32?], b: [u32?]) {
  require every state in 0..game.arena.owners.size {
    own_choice(game, player, a, state) == own_choice(game, player, b, state)
  }

  claim every play: List<Int> {
    is_play(game, player, a, play) == is_play(game, player, b, play)
  }

  claim every state: Int {
    can_stand_at(game, player, a, state) == can_stand_at(game, player, b, state)
  }

  claim every start: Int {
    wins_from(game, player, a, start) == wins_from(game, player, b, start)
  }
}
