#!/usr/bin/env python3
# Releases programs that add the package as README.md says, each from a new project. An importer's
# release proves some of the package's claims again, so the package's own proofs can't show this.

import subprocess
import sys
import tempfile
from pathlib import Path

PACKAGE = Path(__file__).resolve().parent.parent


def run(folder, *command):
    done = subprocess.run(command, cwd=folder, text=True, capture_output=True)
    if done.returncode != 0:
        sys.exit(f"{' '.join(command)} failed:\n{done.stdout}{done.stderr}")
    return done.stdout


# Returns the lines that the released program prints.
def release(source):
    with tempfile.TemporaryDirectory() as parent:
        run(parent, "stet", "new", "app", "tool", "empty")
        app = Path(parent, "app")
        run(app, "stet", "add", str(PACKAGE), "local/games")
        (app / "src/main.stet").write_text(source)
        run(app, "stet", "release")
        return run(app, "out/main").splitlines()


def a_preference_is_released():
    printed = release("""
import local/games { Arena }

fn main() {
  arena = Arena<Int>.new([0, 1, 2], _ => :hero, _ => [0, 1, 2])
  for game in [arena.safety(at => at != 2), arena.reachability(at => at == 2), arena.parity(at => at)] {
    Console.print("{game.solve_preferring(at => at).winning_move(1) else -1}")
  }
}
""")
    assert printed[0] == "1" and printed[1] in ("0", "2") and printed[2] in ("0", "2"), printed


def the_lift_is_released():
    example = (PACKAGE / "examples/lift.stet").read_text()
    printed = release(example.replace("import games", "import local/games"))
    assert printed[-1] == "With no call waiting at floor 2, its next stop is floor 2.", printed


# This claim rests on the package's about each solver and checker, so the release proves those too.
def the_packages_proofs_hold_for_an_importer():
    printed = release("""
import local/games { Arena, DrawGame, Game }

fn solve_and_check(game: Game<Int>, with_draws: DrawGame<Int>) {
  claim never fails

  game.check(game.solve())
  game.check(game.solve_preferring(at => at))
  with_draws.check(with_draws.solve())
}

fn main() {
  arena = Arena<Int>.new([0], _ => :hero, _ => [0])
  solve_and_check(arena.parity(_ => 0), arena.with_draws(_ => none))
  arena.with_draws(_ => none).check_strategy(:hero, :never_loses, [0], at => at)
  Console.print("accepted")
}
""")
    assert printed == ["accepted"], printed


def boards_lists_and_records_are_released():
    printed = release("""
import local/games { Arena }

type Board = [[u8; 3]; 3]

data Position is Ordered { board: Board = [[0; 3]; 3], is_heros_turn: Bool = true }
data Piles is Ordered { piles: List<List<Int>> = [[1], []], is_heros_turn: Bool = true }
data Hand is Ordered { cards: List<Int> = [1], name: Text = "a", is_heros_turn: Bool = true }
data Tree is Ordered { label: Int = 1, children: List<Tree> = [] }

fn print_wins<S: Ordered + Copy + Owned>(state: S) {
  arena = Arena<S>.new([state], _ => :hero, at => [at]) catch _ { panic("it has no NaN") }
  game = arena.safety(_ => true)
  Console.print("{game.solve().region(:hero).size}")
  Console.print("{game.solve_preferring(at => at).region(:hero).size}")
}

fn main() {
  print_wins<Board>([[0; 3]; 3])
  print_wins<[i8; 64]>([-1; 64])
  print_wins<List<F64>>([0.5])
  print_wins(Position {})
  print_wins(Piles {})
  print_wins(Hand {})
  print_wins(Tree { children: [Tree {}] })
}
""")
    assert printed == ["1"] * 14, printed


a_preference_is_released()
the_lift_is_released()
the_packages_proofs_hold_for_an_importer()
boards_lists_and_records_are_released()
