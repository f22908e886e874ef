import random

test "no call waits longer than a tour of the floors, whatever is pressed" {
  game = Arena.explore([Lift {}], owner, moves).parity(priority)
  controller = if each(false, true) { game.solve_preferring(stay_if_idle) } else { game.solve() }
  var rng = random.new(1), lift = Lift {}, waits = [0; floor_count]
  for _ in 0..5000 {
    lift = controller.winning_move(lift.pressed(rng.below(1 << floor_count))) else panic("it wins")
    for floor, is_waiting in lift.calls {
      waits[floor] = if is_waiting { waits[floor] + 1 } else { 0 }
    }

    expect waits.all(wait => wait <= 2 * floor_count)
  }
}

test "going to the nearest call can be beaten" {
  game = Arena.explore([Lift {}], owner, moves).parity(priority)
  expect game.check_strategy(:hero, [Lift {}], lift => nearest_first(lift)) fails :beaten(
    games.Defeat { ending: :loops_from(_), .. }
  )
}

test "the controller wins everywhere, and stays put whenever no call is waiting" {
  arena = Arena.explore([Lift {}], owner, moves)
  game = arena.parity(priority)

  // To always stay put would answer no calls, but that's no reason to move when there are none.
  controller = if each(false, true) {
    game.solve_preferring(lift => lift.stopped_at(lift.floor))
  } else {
    game.solve_preferring(stay_if_idle)
  }

  game.check(controller)
  idle =
    arena.states().filter(lift => lift.is_controllers_turn and lift.calls.all(call => not call))
  expect controller.region(:hero).size == 384 and idle.size == 16
  expect idle.all(lift => controller.winning_move(lift)?.floor == lift.floor)
}

test "preferring the nearest call still gives a controller that answers them all" {
  game = Arena.explore([Lift {}], owner, moves).parity(priority)
  game.check(game.solve_preferring(lift => nearest_first(lift)))
}
