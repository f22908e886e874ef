#!/usr/bin/env python3
# Releases programs that add the package as README.md says, each from a new project. If one fails,
# see "Keeping importers' releases working" in AGENTS.md.

import os
import random
import re
import shlex
import subprocess
import sys
import tempfile
from pathlib import Path
from subprocess import PIPE, STDOUT

PACKAGE = Path(__file__).resolve().parent.parent

# A release uses every core, and the scripts that run beside this one are timed.
os.nice(19)


def run(folder, *command):
    done = subprocess.run(command, cwd=folder, text=True, stdout=PIPE, stderr=STDOUT)
    if done.returncode != 0:
        sys.exit(f"{' '.join(command)} failed:\n{done.stdout}")
    return done.stdout


# Returns the lines that the released program prints, and the release's report.
def release(source):
    with tempfile.TemporaryDirectory() as parent:
        run(parent, "stet", "new", "app", "tool", "empty")
        app = Path(parent, "app")
        run(app, "stet", "add", str(PACKAGE), "local/games")
        (app / "src/main.stet").write_text(source)
        report = run(app, "stet", "release", "-v")
        return run(app, "out/main").splitlines(), report


def first_block_of_readme(language):
    return re.search(f"```{language}\n(.*?)```", (PACKAGE / "README.md").read_text(), re.DOTALL)[1]


def the_readmes_first_program_runs_as_shown():
    setup = first_block_of_readme("sh").replace("PATH_TO_GAMES", shlex.quote(str(PACKAGE)))
    with tempfile.TemporaryDirectory() as parent:
        run(parent, "sh", "-ec", setup)
        project = Path(parent, "stones")
        (project / "src/main.stet").write_text(first_block_of_readme("stet"))
        done = subprocess.run(["stet", "run"], cwd=project, text=True, stdout=PIPE, check=True)
    assert done.stdout == first_block_of_readme("text") == "leave 6\nno: [7, 5, 3, 1, 0]\n", done.stdout


def a_preference_is_released():
    printed, _ = release("""
import local/games { Arena }

fn main() {
  arena = Arena<Int>.new([0, 1, 2], _ => :hero, _ => [0, 1, 2])
  for game in [arena.safety(at => at != 2), arena.reachability(at => at == 2), arena.parity(at => at)] {
    Console.print("{game.solve_preferring(at => at).winning_move(1) else -1}")
  }
}
""")
    assert printed[0] == "1" and printed[1] in ("0", "2") and printed[2] in ("0", "2"), printed


def the_lift_is_released():
    example = (PACKAGE / "examples/lift.stet").read_text()
    printed, _ = release(example.replace("import games", "import local/games"))
    assert printed[-1] == "With no call waiting at floor 2, its next stop is floor 2.", printed


# This claim rests on the package's about each solver and checker, so the release proves those too.
def the_packages_proofs_hold_for_an_importer():
    printed, _ = release("""
import local/games { Arena, DrawGame, Game }

fn solve_and_check(game: Game<Int>, with_draws: DrawGame<Int>) {
  claim never fails

  game.check(game.solve())
  game.check(game.solve_preferring(at => at))
  with_draws.check(with_draws.solve())
}

fn main() {
  arena = Arena<Int>.new([0], _ => :hero, _ => [0])
  solve_and_check(arena.parity(_ => 0), arena.with_draws(_ => none))
  arena.with_draws(_ => none).check_strategy(:hero, :never_loses, [0], at => at)
  Console.print("accepted")
}
""")
    assert printed == ["accepted"], printed


def boards_lists_and_records_are_released():
    printed, _ = release("""
import local/games { Arena }

type Board = [[u8; 3]; 3]

data Position is Ordered { board: Board = [[0; 3]; 3], is_heros_turn: Bool = true }
data Piles is Ordered { piles: List<List<Int>> = [[1], []], is_heros_turn: Bool = true }
data Hand is Ordered { cards: List<Int> = [1], name: Text = "a", is_heros_turn: Bool = true }
data Tree is Ordered { label: Int = 1, children: List<Tree> = [] }

fn print_wins<S: Ordered + Copy + Owned>(state: S) {
  arena = Arena<S>.new([state], _ => :hero, at => [at]) catch _ { panic("it has no NaN") }
  game = arena.safety(_ => true)
  Console.print("{game.solve().region(:hero).size}")
  Console.print("{game.solve_preferring(at => at).region(:hero).size}")
}

fn main() {
  print_wins<Board>([[0; 3]; 3])
  print_wins<[i8; 64]>([-1; 64])
  print_wins<List<F64>>([0.5])
  print_wins(Position {})
  print_wins(Piles {})
  print_wins(Hand {})
  print_wins(Tree { children: [Tree {}] })
}
""")
    assert printed == ["1"] * 14, printed


# Returns an ordered type and a value of it, and adds the records that it needs to `records`.
def random_state(rng, depth, leaves, records):
    if depth == 0:
        return rng.choice(leaves)

    kind, value = random_state(rng, depth - 1, leaves, records)
    shape = rng.choice(["list", "array", "tuple", "record", "tree"])
    if shape == "list":
        return f"List<{kind}>", f"[{value}]"
    if shape == "array":
        return f"[{kind}; 2]", f"[{value}, {value}]"

    if shape == "tree":
        other, other_value = f"List<Record{len(records)}>", "[]"
    else:
        other, other_value = random_state(rng, depth - 1, leaves, records)
    if shape == "tuple":
        return f"({kind}, {other})", f"({value}, {other_value})"

    name = f"Record{len(records)}"
    records.append(f"data {name} is Ordered {{ first: {kind}, second: {other} }}")
    return name, f"{name} {{ first: {value}, second: {other_value} }}"


# This program has a claim of its own. If nothing that its release proves is about its type of
# state, then any type will do.
def no_release_needs_a_proof_about_its_states():
    rng = random.Random(1)
    keys = [("Int", "1"), ("i8", "-1"), ("Bool", "true"), ("Char", "'a'"), ("Text", '"a"')]
    records, calls = [], []
    for depth in [1, 2, 3]:
        for call, leaves in [("explore", keys), ("make_every_call", keys + [("F64", "0.5")] * 3)]:
            kind, value = random_state(rng, depth, leaves, records)
            calls.append(f'  {call}<{kind}>({value}) catch _ {{ panic("nothing is refused") }}')

    printed, report = release("""
import local/games { Arena }

RECORDS

fn is_single(count: Size) -> Bool {
  claim result == (0 < count < 2)

  count == 1
}

fn explore<S: Ordered + Key + Copy + Owned>(state: S) {
  arena = Arena<S>.explore([state], _ => :hero, at => [at])
  Console.print("{is_single(arena.states().size)}")
}

fn make_every_call<S: Ordered + Copy + Owned>(state: S) {
  arena = Arena<S>.new([state], _ => :hero, at => [at])
  for game in [arena.reachability(_ => true), arena.safety(_ => true), arena.parity(_ => 0)] {
    solution = game.solve_preferring(at => at)
    game.check(game.solve())
    game.check_strategy(:hero, solution.region(:hero), at => solution.winning_move(at))
    if solution.winner(state) != :hero { panic("the hero wins") }
  }

  with_draws = arena.with_draws(_ => none)
  best = with_draws.solve()
  with_draws.check(best)
  with_draws.check_strategy(:hero, :never_loses, best.region(:hero), at => best.best_move(at))
  if best.outcome(state) != :draw { panic("it's a draw") }
  Console.print("{is_single(best.draws().size)}")
}

fn main() {
CALLS
}
""".replace("RECORDS", "\n".join(records)).replace("CALLS", "\n".join(calls)))
    assert printed == ["true"] * len(calls), printed

    proofs = [line for line in report.splitlines() if ": proved" in line]
    assert any("src/main.stet" in line for line in proofs), report
    for line in proofs:
        assert "for these instances" not in line and "this program passes" not in line, line


the_readmes_first_program_runs_as_shown()
a_preference_is_released()
the_lift_is_released()
the_packages_proofs_hold_for_an_importer()
boards_lists_and_records_are_released()
no_release_needs_a_proof_about_its_states()
