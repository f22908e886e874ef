// Solves two-player games on a finite graph of states.
//
// A token sits on a state, whose owner chooses the next move. A player who has to move and can't
// loses, unless the goal has already ended the play at that state. The calls for games that can be
// drawn are in src/draws.stet.
//
// Each call turns the user's states into numbers (src/numbering.stet), and has a module of src/ do
// the work. Before you change one, read "Keeping importers' releases working" in AGENTS.md.

pub module

part src/draws, src/meaning, src/numbering, src/proofs/draws, src/proofs/games

import graph { Graph }
import ./src/asking
import ./src/audit
import ./src/checker
import ./src/defeats
import ./src/numbered
import ./src/perfect
import ./src/plays
import ./src/preferences
import ./src/retrograde
import ./src/solver

// Either `:hero`, who has the goal, or `:rival`, who wins by denying it.
pub type Player = numbered.Player

// The states, who owns each, and the moves between them.
pub type Arena<S: Ordered + Copy + Owned> {
  states: Frozen<States<S>>,
  numbered: Frozen<numbered.Arena>,
} where states.size == numbered.owners.size

pub type ArenaError<S> =
  // A move leads to a state that wasn't listed.
  | unknown_target(S, S)
  // The state isn't equal to itself, as when it holds a NaN, so it could never be looked up.
  | unordered_state(S)

ArenaError<S: Shown> is Shown {
  fn text(self) -> Text {
    match self {
      :unknown_target(from, to) => "{from} has a move to {to}, which isn't one of the states"
      :unordered_state(state) => "{state} can't be a state, since it isn't equal to itself"
    }
  }
}

// Indexes a game's states, which may be in any order and may repeat. `owner` and `moves` are called
// once for each distinct state.
pub fn Arena.new(states: [S], owner: fn(S) -> Player, moves: fn(S) -> List<S>) -> Arena<S>
    fails ArenaError<S> {
  // No state, owner or move is dropped or made up.
  claim if succeeds {
    has_all(result.states, states) and has_all(states, result.states)
  }

  claim if succeeds { result.is_described_by(owner, moves) }

  // Only a faulty description is refused.
  claim if fails :unordered_state(state) { state != state }
  claim if fails :unknown_target(from, to) {
    states.has(from) and moves(from).any(move => identical(move, to)) and not states.has(to)
  }

  claim if fails {
    states.any(state => state != state) or not is_closed(states, moves)
  }

  if states.first_where(state => state != state) is some(state) { fail :unordered_state(state) }

  ordered = distinct_in_order(states)
  var edges = Graph.new()
  for number, state in ordered {
    invariant edges.node_count == number, edges.first_edge(number) == edges.targets.size
    invariant every from in 0..number {
      edges.first_edge(from) <= edges.first_edge(from + 1) <= edges.targets.size
    }

    invariant every from in 0..number {
      are_numbers_of(ordered, edges.successors(from), moves(ordered[from]))
    }

    spec before = edges
    targets = moves(state)
    for done, target in targets {
      invariant are_numbers_of(ordered, edges.targets[before.targets.size..], targets[..done])

      edges.add(number_of(ordered, target) else fail :unknown_target(state, target))
    }

    edges.end_node()
  }

  arena = numbered.Arena { owners: ordered.map(owner), moves: edges }
  Arena { states: Frozen.of(ordered), numbered: Frozen.of(arena) }
}

// Indexes the starts and every state that they lead to, of which there must be finitely many.
// `moves` is called twice for each state, and has to give the same answer.
pub fn Arena.explore<S: Ordered + Key + Copy + Owned>(
  starts: [S],
  owner: fn(S) -> Player,
  moves: fn(S) -> List<S>,
) -> Arena<S> fails ArenaError<S> {
  claim succeeds and has_all(result.states, starts) and result.is_described_by(owner, moves)

  // It has no state that play can't reach.
  claim succeeds and every region: List<S> {
    if has_all(region, starts) and is_closed(region, moves) { has_all(region, result.states) }
  }

  found = graph.reachable(starts, moves).keys()
  prove is_closed(found, moves)
  prove every region: List<S> {
    if has_all(region, starts) and is_closed(region, moves) { has_all(region, found) }
  } by {
    prove every at in 0..found.size { region.has(found[at]) }
  }

  Arena.new(found, owner, moves)
}

// Every state, in increasing order.
pub fn Arena.states(self) -> [S] {
  claim identical(result, @states)

  @states
}

// The hero has to bring the token to a target, which ends the play. The rival wins an endless one.
pub fn Arena.reachability(self, is_target: fn(S) -> Bool) -> Game<S> {
  claim @consists_of(result.states, result.numbered.arena)
  claim result.numbered.goal is :reach(targets) and targets == @states.map(is_target)

  @with_goal(:reach(@states.map(is_target)))
}

// The hero has to keep the token on safe states forever. Any other state ends the play.
pub fn Arena.safety(self, is_safe: fn(S) -> Bool) -> Game<S> {
  claim @consists_of(result.states, result.numbered.arena)
  claim result.numbered.goal is :stay_safe(safe) and safe == @states.map(is_safe)

  @with_goal(:stay_safe(@states.map(is_safe)))
}

// The hero has to make the highest priority that recurs endlessly an even one. Any Int will do.
pub fn Arena.parity(self, priority: fn(S) -> Int) -> Game<S> {
  claim @consists_of(result.states, result.numbered.arena)
  claim result.numbered.goal is :parity(priorities) and priorities == @states.map(priority)

  @with_goal(:parity(@states.map(priority)))
}

fn Arena.with_goal(self, take goal: numbered.Goal) -> Game<S> {
  Game { states: @states, numbered: numbered.Game { arena: @numbered, goal } }
}

// An arena and a goal. It shares the arena's memory, so one arena can cheaply have many goals.
pub type Game<S: Ordered + Copy + Owned> { states: Frozen<States<S>>, numbered: numbered.Game }
  where states.size == numbered.state_count()

// Finds each state's winner, and a strategy for each player that wins from all of their states.
pub fn Game.solve(self) -> Solution<S> {
  // Each state's winner can't be beaten from there.
  claim plays.is_solved(@numbered, result.numbered) and identical(result.states, @states)
  claim @is_solved_by(result), plays.has_no_stray_choices(@numbered, result.numbered)

  // No move is called winning where its player can't force a win, or the play is over.
  claim every number, state in @states {
    if move_from(result.states, result.numbered.choices, state) is not none {
      result.winner_of(state) == @numbered.arena.owners[number]
        and not plays.is_over(@numbered, number)
    }
  }

  // It always gets to an answer.
  claim never panics
  claim terminates

  solution = Solution { states: @states, numbered: solver.solve(@numbered) }
  proof {
    states_have_their_numbers(@states)
    answers_carry_over(self, solution)
  }

  solution
}

// Solves the game, making the moves that `preference` gives for either player. One is passed over
// if it isn't a legal move to a state that its owner wins, or to break a loop that they'd lose.
// `preference` is only called where the owner wins and play goes on, and once for each such state.
pub fn Game.solve_preferring(self, preference: fn(S) -> S?) -> Solution<S> {
  // Whatever is preferred, each state's winner can't be beaten from there.
  claim plays.is_solved(@numbered, result.numbered) and identical(result.states, @states)
  claim @is_solved_by(result), plays.has_no_stray_choices(@numbered, result.numbered)

  // Preferences change no winner, and without any they change nothing.
  claim result.numbered.winners == @solve().numbered.winners
  claim if every state in @states { preference(state) is none } { identical(result, @solve()) }

  // A preferred move is made wherever its owner can win while making all of theirs.
  claim every player: Player {
    preferences.is_followed(@numbered, result.numbered, choices_of(@states, preference), player)
  }

  // The preference is never asked where play is over, or twice about one state.
  claim before Game.preferred_move(_, number, _) {
    not plays.is_over(@numbered, number) and Game.preferred_move(from: number) never called
  } except [preference]

  plain = @solve()
  var preferred = List<u32?>.filled(@states.size, none)
  for number, choice in plain.numbered.choices {
    invariant every Game.preferred_move(_, asked, _) returned _ { asked < number }

    if choice is not none { preferred[number] = @preferred_move(number, preference) }
  }

  numbered = preferences.apply(@numbered, plain.numbered, preferred)
  solution = Solution { states: @states, numbered }
  proof {
    answers_carry_over(self, solution)
    preferences.only_usable_ones_matter(
      @numbered,
      plain.numbered,
      solution.numbered,
      preferred,
      choices_of(@states, preference),
    )
  }

  solution
}

// A state's preferred move, if it's legal. Searching its moves, and not all the states, keeps a
// solve linear.
fn Game.preferred_move(self, from: Size, preference: fn(S) -> S?) -> u32? {
  require from < @states.size
  claim result
    == preferences.if_legal(@numbered, from, choice_of(@states, preference(@states[from])))

  proof states_have_their_numbers(@states)
  preferred = try preference(@states[from])
  @numbered.arena.moves.successors(from).first_where(to => @states[to] == preferred)
}

// Checks that a strategy, from whatever source, wins against any opponent from each state of a
// region. Play may leave the region, so it can be just the state where the game begins. `strategy`
// is only called where a play from the region needs its move, and at most once for each state.
pub fn Game.check_strategy(self, player: Player, region: [S], strategy: fn(S) -> S?)
    fails Rejection<S> {
  // A strategy that can be beaten from any state of the region is never accepted.
  claim if succeeds {
    every start in region { @wins_from(player, choices_of(@states, strategy), start) }
  }

  // One that wins is never rejected, and a defeat is a real play. This holds because every defeat
  // is replayed.
  claim if fails {
    any start in region { not @wins_from(player, choices_of(@states, strategy), start) }
  }

  claim if fails :beaten(defeat) {
    defeat.loser == player and @is_beaten_by(strategy, defeat) and region.has(defeat.play[0])
  }

  claim if fails :unknown_state(state) { not @states.has(state) }
  claim never fails :no_winner(_)

  // The strategy is only asked where it has to move, and never twice about one state.
  claim before asking.ask(number, known, _) {
    plays.has_to_move(@numbered, player, known, numbers_of(@states, region), number)
      and asking.were_answered(known)
  } except [strategy]

  claim before asking.ask(number, _, _) { asking.ask(number) never called } except [strategy]

  starts =
    region.map(state => Int(number_of(@states, state) else fail Rejection<S>.unknown_state(state)))
  asking.Answers { reached, choices } = asking.follow(@numbered, player, starts, number => {
    u32(try number_of(@states, try strategy(@states[number])))
  })

  spec visited = reached

  proof plays.only_reached_choices_matter(
    @numbered,
    player,
    choices,
    choices_of(@states, strategy),
    visited,
  )
  if checker.find_defeat(@numbered, player, starts, choices, reached) is some(defeat) {
    play = defeat.play.map(number => @states[number])
    proof {
      states_have_their_numbers(@states)
      prove numbers_of(@states, play) == defeat.play
      plays.play_is_shared(
        @numbered,
        player,
        choices,
        choices_of(@states, strategy),
        visited,
        defeat.play,
      )

      // So the strategy doesn't win from the play's first state.
      defeats.disproves_a_win(@numbered, player, choices, defeat)
    }

    fail :beaten(Defeat { loser: player, play, ending: defeat.ending })
  }
}

// Checks that a solution gives every state a winner, whose strategy wins from there.
pub fn Game.check(self, solution: Solution<S>) fails Rejection<S> {
  claim succeeds == (@is_solved_by(solution) and has_all(@states, solution.states))

  if @states.first_where(state => solution.winner(state) is none) is some(state) {
    fail :no_winner(state)
  }

  @check_region(:hero, solution)
  @check_region(:rival, solution)
}

fn Game.check_region(self, player: Player, solution: Solution<S>) fails Rejection<S> {
  claim succeeds == every state in solution.states {
    if solution.winner_of(state) == player { @wins_from(player, @choices_in(solution), state) }
  }

  region = solution.region(player)
  prove choices_of(@states, state => solution.winning_move(state)) == @choices_in(solution)
  proof equal_states_share_a_number(@states, region, solution.states)
  @check_strategy(player, region, state => solution.winning_move(state))
  prove every state in region { @wins_from(player, @choices_in(solution), state) }
  prove every state in solution.states {
    if solution.winner_of(state) == player { region.has(state) }
  }
}

pub type Rejection<S> =
  | beaten(Defeat<S>)
  // A region has a state that isn't in the arena.
  | unknown_state(S)
  // The solution is for an arena that doesn't have this state.
  | no_winner(S)

Rejection<S: Shown> is Shown {
  fn text(self) -> Text {
    match self {
      :beaten(defeat) => "{defeat}"
      :unknown_state(state) => "{state} isn't one of the game's states"
      :no_winner(state) => "the solution has no winner for {state}"
    }
  }
}

// A play that begins in the loser's claimed region, and in which they follow their strategy.
pub data Defeat<S> { loser: Player, play: List<S>, ending: Ending }

Defeat<S: Shown> is Shown {
  fn text(self) -> Text {
    match @ending {
      :lost => "the {@loser} loses the play {@play}"
      :no_legal_move => "the {@loser}'s strategy has no legal move after {@play}"
      :loops_from(at) => "the {@loser} loses the play {@play}, which repeats {@play[at..]} forever"
    }
  }
}

// How the play is lost at its last state: `:lost` by the rules, `:no_legal_move` from the strategy,
// or `:loops_from(at)`, where the opponent wins by repeating `play[at..]` forever.
pub type Ending = defeats.Ending

pub type Solution<S: Ordered + Copy + Owned> {
  states: Frozen<States<S>>,
  numbered: numbered.Solution,
} where states.size == numbered.winners.size, are_states(numbered.choices, states.size)

// Who can force a win from a state. It's none only if the state isn't in the arena.
pub fn Solution.winner(self, state: S) -> Player? {
  claim result == @winner_of(state)
  claim never panics

  @numbered.winners[try number_of(@states, state)]
}

// The states from which a player can force a win, in increasing order.
pub fn Solution.region(self, player: Player) -> List<S> {
  claim lists_just(result, @states, state => @winner_of(state) == player)
  claim never panics

  states_where(@states, @numbered.winners, winner => winner == player)
}

// Where a state's owner should move in order to win. It's none if they can't force a win, if the
// play ends at this state, or if the state isn't in the arena.
pub fn Solution.winning_move(self, state: S) -> S? {
  claim result == move_from(@states, @numbered.choices, state)
  claim never panics

  chosen_move(@states, @numbered.choices, state)
}
