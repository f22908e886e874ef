import random

test "no call waits longer than a tour of the floors, whatever is pressed" {
  controller = Arena.explore([Lift {}], owner, moves).parity(priority).solve()
  var rng = random.new(1), lift = Lift {}, waits = [0; floor_count]
  for _ in 0..5000 {
    lift = controller.winning_move(lift.pressed(rng.below(1 << floor_count))) else panic("it wins")
    for floor, is_waiting in lift.calls {
      waits[floor] = if is_waiting { waits[floor] + 1 } else { 0 }
    }

    expect waits.all(wait => wait <= 2 * floor_count)
  }
}

test "going to the nearest call can be beaten" {
  game = Arena.explore([Lift {}], owner, moves).parity(priority)
  expect game.check_strategy(:hero, [Lift {}], lift => nearest_first(lift)) fails :beaten(
    games.Defeat { ending: :loops_from(_), .. }
  )
}
