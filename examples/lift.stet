// Synthesises a lift controller that answers every call, however the passengers press the buttons.

import games { Arena, Player }

const floor_count = 4

data Lift {
  floor: Int = 0,
  // Whether each floor has a call waiting.
  calls: [Bool; floor_count] = [false; floor_count],
  // The goal watches one floor at a time, and moves on to the next when it has no call waiting. So
  // every call is answered just if the watch moves on endlessly.
  watched: Int = 0,
  is_controllers_turn: Bool = false,
}

Lift is Ordered

fn owner(lift: Lift) -> Player {
  if lift.is_controllers_turn { :hero } else { :rival }
}

fn moves(lift: Lift) -> List<Lift> {
  if lift.is_controllers_turn {
    floors = [lift.floor, lift.floor - 1, lift.floor + 1]
    floors.filter(floor => 0 <= floor < floor_count).map(floor => lift.stopped_at(floor))
  } else {
    List.filled_by(1 << floor_count, buttons => lift.pressed(buttons))
  }
}

fn priority(lift: Lift) -> Int {
  if lift.moves_watch_on() { 2 } else { 1 }
}

fn Lift.moves_watch_on(self) -> Bool { not @is_controllers_turn and not @calls[@watched] }

// The passengers' move. `buttons` has a bit for each floor.
fn Lift.pressed(self, buttons: Int) -> Lift {
  var next = Lift { ..self, is_controllers_turn: true }
  if @moves_watch_on() { next.watched = (@watched + 1) % floor_count }
  for floor in 0..floor_count {
    if (buttons >> floor) & 1 == 1 { next.calls[floor] = true }
  }

  next
}

// The controller's move, which answers the floor's call.
fn Lift.stopped_at(self, floor: Int) -> Lift {
  var next = Lift { ..self, floor, is_controllers_turn: false }
  next.calls[floor] = false
  next
}

// Any move would win when no call is waiting, but the lift may as well stay put.
fn stay_if_idle(lift: Lift) -> Lift? {
  if lift.is_idle() { lift.stopped_at(lift.floor) } else { none }
}

fn Lift.is_idle(self) -> Bool { @is_controllers_turn and not @calls.has(true) }

// A controller that looks reasonable: it heads for the nearest call.
fn nearest_first(lift: Lift) -> Lift {
  waiting = List.filled_by(floor_count, floor => floor).filter(floor => lift.calls[floor])
  goal = waiting.min_by(floor => (floor - lift.floor).abs()) else lift.floor
  lift.stopped_at(lift.floor + (goal - lift.floor).sign())
}

fn main() {
  start = Lift {}
  game = Arena.explore([start], owner, moves).parity(priority)

  game.check_strategy(:hero, [start], lift => nearest_first(lift)) catch :beaten(defeat) {
    ignored = defeat.play[defeat.play.size - 1].watched
    Console.print("Going to the nearest call can leave floor {ignored} waiting forever.")
  }

  controller = game.solve_preferring(stay_if_idle)
  game.check(controller)

  var lift = start, stops = List<Int>()
  for _ in 0..12 {
    lift = controller.winning_move(lift.pressed(0b1111)) else panic("a lift can answer every call")
    stops.push(lift.floor)
  }

  Console.print("With every button held down, the synthesised controller stops at {stops}.")

  idle = Lift { floor: 2 }.pressed(0)
  next = controller.winning_move(idle) else panic("a lift can answer every call")
  Console.print("With no call waiting at floor {idle.floor}, its next stop is floor {next.floor}.")
}
