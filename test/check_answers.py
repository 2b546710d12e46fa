#!/usr/bin/env python3
"""Runs $PROGRAM on boards of up to 64 holes, and checks what it prints as a reader would.

This shares no code with the program. An optional argument says how many puzzles to try per board.
"""
import collections
import os
import random
import re
import subprocess
import sys

STEPS = {
    "square": [(0, 2), (0, -2), (1, 0), (-1, 0)],
    "triangular": [(0, 2), (0, -2), (1, 1), (1, -1), (-1, 1), (-1, -1)],
}


def square(rows, columns, has_hole=lambda row, column: True):
    return "square", [(r, 2 * c) for r in range(rows) for c in range(columns) if has_hole(r, c)]


BOARDS = [
    square(8, 8),
    square(1, 64),
    square(32, 2),
    square(9, 9, lambda r, c: 3 <= r <= 5 or 3 <= c <= 5),
    square(11, 11, lambda r, c: abs(r - 5) + abs(c - 5) <= 5),
    ("triangular", [(r, 9 - r + 2 * i) for r in range(10) for i in range(r + 1)]),
    ("triangular", [(r, r + 2 * i) for r in range(8) for i in range(8)]),
]


def all_jumps(grid, places):
    index = {place: hole for hole, place in enumerate(places)}
    lines = [
        tuple(index.get((r + n * down, c + n * right)) for n in range(3))
        for r, c in places
        for down, right in STEPS[grid]
    ]
    return [line for line in lines if None not in line]


def pieces(places, jumps):
    found = [{hole} for hole in range(len(places))]
    for jump in jumps:
        joined = set().union(*(piece for piece in found if piece & set(jump)))
        found = [piece for piece in found if not piece & joined] + [joined]
    return sorted(found, key=min)


def draw(places, pegs):
    rows = [""] * (places[-1][0] + 1)
    for hole, (r, c) in enumerate(places):
        rows[r] = rows[r].ljust(c) + ("o" if hole in pegs else ".")
    return "\n".join(rows)


def play_at_random(rng, jumps, pegs, pegs_left):
    while len(pegs) > pegs_left:
        legal = [(a, b, c) for a, b, c in jumps if a in pegs and b in pegs and c not in pegs]
        if not legal:
            break
        pegs = pegs ^ set(rng.choice(legal))
    return pegs


def run(grid, places, start, finish, megabytes, options=()):
    puzzle = f"{grid}\nstart\n{draw(places, start)}\nfinish\n{draw(places, finish)}\n"
    command = [os.environ["PROGRAM"], "--memory", str(megabytes), *options]
    return puzzle, subprocess.run(command, input=puzzle, capture_output=True, text=True)


def labels_in(proof):
    """Only the picture's rows are indented. It has blank ones if the board does."""
    return " ".join(re.findall(r"(?m)^ .*", proof)).split()


Puzzle = collections.namedtuple("Puzzle", "places jumps start finish")


def emptied_pieces(puzzle):
    places, jumps, start, finish = puzzle
    return [piece for piece in pieces(places, jumps) if piece & start and not piece & finish]


def check_no_piece_is_emptied(puzzle, _answer):
    assert not emptied_pieces(puzzle)


def check_solution(puzzle, answer):
    check_no_piece_is_emptied(puzzle, answer)
    pegs = puzzle.start
    for numbers in re.findall(r"(\d+) over (\d+) to (\d+)", answer):
        a, b, c = (int(number) - 1 for number in numbers)
        assert (a, b, c) in puzzle.jumps and a in pegs and b in pegs and c not in pegs
        pegs = pegs - {a, b} | {c}
    assert pegs == puzzle.finish


def check_too_few_pegs(puzzle, answer):
    _, _, start, finish = puzzle
    assert start != finish and len(start) <= len(finish)
    assert answer == (
        "Impossible, by counting pegs. Every jump removes one.\n"
        f"The start has {len(start)} and the finish has {len(finish)}.\n"
    )


def check_no_first_jump(puzzle, answer):
    _, jumps, start, _ = puzzle
    assert not any(a in start and b in start and c not in start for a, b, c in jumps)
    assert answer == "Impossible: no jump can be made from the start.\n"


def check_no_last_jump(puzzle, answer):
    assert not any(puzzle.finish & {a, b, c} in ({a}, {c}) for a, b, c in puzzle.jumps)
    assert answer == (
        "Impossible: no jump can end in the finish.\n"
        "A jump leaves a peg at one end of three adjacent holes in a line,"
        " with the other two empty.\n"
        "The finish has no such line.\n"
    )


def read_weights(puzzle, answer):
    """Returns the picture's weights, with 1 for an x, and the two totals that it has to state."""
    weights = [int({"x": 1, ".": 0}.get(label, label)) for label in labels_in(answer)]
    assert len(weights) == len(puzzle.places)
    before, after = (sum(weights[hole] for hole in pegs) for pegs in (puzzle.start, puzzle.finish))
    assert f"all {len(puzzle.jumps)} possible jumps" in answer
    assert f"is {before} at the start and {after} at the finish" in answer
    return weights, before, after


def check_parity_class(puzzle, answer):
    weights, before, after = read_weights(puzzle, answer)
    assert all(sum(weights[hole] for hole in jump) in (0, 2) for jump in puzzle.jumps)
    assert (before - after) % 2 == 1


def check_pagoda_function(puzzle, answer):
    weights, before, after = read_weights(puzzle, answer)
    assert all(weights[c] <= weights[a] + weights[b] for a, b, c in puzzle.jumps)
    assert before < after


def check_piece(puzzle, answer):
    _, before, after = read_weights(puzzle, answer)
    piece = {hole for hole, label in enumerate(labels_in(answer)) if label == "x"}
    assert piece == emptied_pieces(puzzle)[0] and (before, after) == (len(puzzle.start & piece), 0)
    assert all(len(piece & set(jump)) in (0, 3) for jump in puzzle.jumps)


# Each kind of answer, with how it begins, its exit code and what checks the rest of it.
KINDS = {
    "solved": ("Solved in", 0, check_solution),
    "too few pegs": ("Impossible, by counting pegs.", 1, check_too_few_pegs),
    "no first jump": ("Impossible: no jump can be made", 1, check_no_first_jump),
    "no last jump": ("Impossible: no jump can end", 1, check_no_last_jump),
    "parity class": ("Impossible, by a parity class", 1, check_parity_class),
    "pagoda function": ("Impossible, by a pagoda function", 1, check_pagoda_function),
    "piece": ("Impossible, by counting pegs in one piece", 1, check_piece),
    "complete search": ("Impossible, by a complete search", 1, check_no_piece_is_emptied),
    "undecided": ("Undecided", 3, check_no_piece_is_emptied),
}


def check(grid, places, start, finish, megabytes=16):
    """Returns the kind of answer that the program gave."""
    file, ran = run(grid, places, start, finish, megabytes)
    try:
        [kind] = [kind for kind, (opening, *_) in KINDS.items() if ran.stdout.startswith(opening)]
        _, exit_code, check_the_rest = KINDS[kind]
        assert ran.returncode == exit_code
        check_the_rest(Puzzle(places, all_jumps(grid, places), start, finish), ran.stdout)
    except Exception as error:
        raise AssertionError(f"a wrong answer:\n{file}{ran.stdout}{ran.stderr}") from error
    return kind


def centered(grid, widths):
    return grid, [(r, max(widths) - w + 2 * i) for r, w in enumerate(widths) for i in range(w)]


# The puzzles that start with one hole empty and end with one peg. Each board has its number of them,
# and the vacancy and survivor of those that can be solved (True), or of those that can't (False).
KNOWN_RESULTS = [
    (centered("square", [1, 3, 5, 7, 9, 7, 5, 3, 1]), 17, True, {(1, 3), (1, 18), (6, 9), (6, 34)}),
    (centered("square", [3, 3, 3, 9, 9, 9, 3, 3, 3]), 36, False, {(1, 1)}),
    (centered("square", [8] * 8), 18, False, set()),
    (centered("triangular", range(1, 11)), 108, False, set()),
    (centered("triangular", [5, 6, 7, 8, 9, 8, 7, 6, 5]), 117, False, set()),
]


def symmetries(grid, places):
    def in_corner(points):
        left, top = min(u for u, _ in points), min(v for _, v in points)
        return [(u - left, v - top) for u, v in points]

    original = turned = in_corner([(2 * r, c if grid == "square" else c - r) for r, c in places])
    for _ in range(6):
        for image in (in_corner(turned), in_corner([(v, u) for u, v in turned])):
            if set(image) == set(original):
                yield [original.index(point) for point in image]
        turned = [(v if grid == "square" else u + v, -u) for u, v in turned]


def whole_board_puzzles(grid, places):
    """Lists the vacancy and survivor of each that parity allows, without turned or mirrored copies."""
    basis = []

    def reduced(holes):
        for vector in basis:
            holes = min(holes, holes ^ vector)
        return holes

    for jump in all_jumps(grid, places):
        basis = sorted({*basis, reduced(sum(1 << hole for hole in jump))}, reverse=True)
    images, holes = list(symmetries(grid, places)), range(len(places))
    return [
        (a, b)
        for a in holes
        for b in holes
        if reduced((1 << len(places)) - 1 ^ 1 << a ^ 1 << b) == 0
        and (a, b) == min((image[a], image[b]) for image in images)
    ]


def check_known_results():
    for (grid, places), count, are_solvable, listed in KNOWN_RESULTS:
        puzzles = whole_board_puzzles(grid, places)
        assert len(puzzles) == count
        for vacancy, survivor in puzzles:
            kind = check(grid, places, set(range(len(places))) - {vacancy}, {survivor}, 1024)
            is_solvable = ((vacancy, survivor) in listed) == are_solvable
            assert kind != "undecided" and (kind == "solved") == is_solvable, (vacancy, survivor)


def check_full_search_starts():
    """With no memory, a puzzle goes straight to the full search, whose checks have to pass."""
    for grid, places in BOARDS + [board for board, *_ in KNOWN_RESULTS]:
        # Making all of these jumps at once keeps the board's symmetries, where they don't overlap.
        images = list(symmetries(grid, places))
        for jump in all_jumps(grid, places):
            copies = {tuple(image[hole] for hole in jump) for image in images}
            holes = [hole for copy in copies for hole in copy]
            if len(set(holes)) == len(holes):
                landings = {to for _, _, to in copies}
                assert check(grid, places, set(holes) - landings, landings, 0) == "undecided"
                break
        else:
            raise AssertionError(f"no symmetric puzzle on {draw(places, set())}")


def check_small_puzzles():
    """Tries every puzzle on a row and on a bent board. Most have one of the simplest obstacles."""
    for grid, places in [square(1, 4), ("triangular", [(0, 0), (1, 1), (2, 2), (2, 4)])]:
        positions = [{hole for hole in range(4) if bits >> hole & 1} for bits in range(16)]
        for start in positions:
            for finish in positions:
                check(grid, places, start, finish)


def check_boards_in_pieces():
    """Ends with one peg on boards of up to 64 holes, where more than one piece has pegs."""
    hexagon = centered("triangular", [5, 6, 7, 8, 9, 8, 7, 6, 5])[1]
    for grid, places in [
        square(2, 32),
        square(9, 8, lambda r, c: r != 4),
        ("triangular", [(r + 2 * (r > 3), c) for r, c in hexagon]),
    ]:
        holes = range(len(places))
        start = set(holes) - {2, len(places) - 1}
        kinds = {check(grid, places, start, {last}, 1024 * (last % 2)) for last in holes}
        kinds |= {check(grid, places, start - {a}, {0}, 0) for a in holes}
        assert "piece" in kinds, (draw(places, start), kinds)


# Each mark, its words in a legend, and how its puzzle's own answer begins.
MARKS = [
    ("o", "solved", "Solved"),
    ("c", "impossible, by counting pegs", "Impossible, by counting pegs"),
    ("j", "impossible, with no first or last jump", "Impossible: no jump"),
    (".", "impossible, by a parity class", "Impossible, by a parity class"),
    ("p", "impossible, by a pagoda function", "Impossible, by a pagoda function"),
    ("s", "impossible, by a complete search", "Impossible, by a complete search"),
    ("?", "undecided, out of memory", "Undecided"),
]


def check_surveys(grid, places, start, finish, megabytes):
    """Compares each kind of survey with its puzzles, drawn out one by one. Returns their marks."""
    holes = range(len(places))
    full, images = set(holes), list(symmetries(grid, places))
    pairs = []
    for empty, *alike in sorted({tuple(sorted({image[a] for image in images})) for a in holes}):
        aside = f" (alike: {' '.join(str(hole + 1) for hole in alike)})" if alike else ""
        heading = f"Where the last peg can end, with hole {empty + 1} empty{aside}"
        pairs.append((heading, [(full - {empty}, {last}) for last in holes]))
    empties = [("Which hole can be empty at the start", [(full - {a}, finish) for a in holes])]
    lasts = [("Where the last peg can end", [(start, {last}) for last in holes])]

    def mark_of(puzzle):
        answer = run(grid, places, *puzzle, megabytes)[1].stdout
        return next(mark for mark, _, opening in MARKS if answer.startswith(opening))

    seen = set()
    for options, maps in [
        ("--empty each", empties),
        ("--last each", lasts),
        ("--empty each --last each", pairs),
    ]:
        expected, counts = "", collections.Counter()
        for heading, puzzles in maps:
            marks = [mark_of(puzzle) for puzzle in puzzles]
            counts.update(marks)
            picture = re.sub(r"(?m)^(?=.)", "  ", draw(places, full)).replace("o", "{}")
            expected += f"{heading}:\n\n{picture.format(*marks)}\n\n"
        expected += "".join(f"{m} {counts[m]:,} {words}\n" for m, words, _ in MARKS if counts[m])

        puzzle, ran = run(grid, places, start, finish, megabytes, options.split())
        context = f"{options}\n{puzzle}{ran.stdout}{ran.stderr}\nexpected:\n{expected}"
        key, printed = re.fullmatch(r"(?s)The [^:]*:\n\n([^W]*)\n(W.*)", ran.stdout).groups()
        assert key.split() == [str(hole + 1) for hole in holes] and printed == expected, context
        assert ran.returncode == (0 if counts["o"] else 3 if counts["?"] else 1), context
        seen.update(counts)
    return seen


def check_many_surveys():
    rng = random.Random(2)
    seen = set()
    for (grid, places), megabytes in [
        (square(1, 1), 16),
        (square(4, 4), 0),
        (square(5, 5, lambda r, c: (r, c) not in {(0, 0), (1, 2), (4, 3)}), 1),
        (square(5, 3, lambda r, c: r != 1), 16),
        (square(8, 8), 16),
        (centered("square", [1, 3, 5, 7, 9, 7, 5, 3, 1]), 1),
        (centered("triangular", range(1, 6)), 16),
        (centered("triangular", [3, 4, 5, 4, 3]), 16),
    ]:
        start = set(range(len(places))) - {rng.randrange(len(places))}
        finish = play_at_random(rng, all_jumps(grid, places), start, 3)
        seen |= check_surveys(grid, places, start, finish, megabytes)
    assert seen == {mark for mark, *_ in MARKS}


def check_any(grid, places, start, megabytes):
    """Compares `--last any` with the runs that it stands for. Returns its exit code."""

    def answer(last):
        ran = run(grid, places, start, start, megabytes, ["--last", str(last)])[1]
        return ran.returncode, ran.stdout

    by_number = [answer(hole + 1) for hole in range(len(places))]
    solved = [text for code, text in by_number if code == 0]
    undecided = [text.splitlines()[0] for code, text in by_number if code == 3]
    if solved:
        expected = 0, solved[0]
    elif undecided:
        expected = 3, f"{undecided[0]}\n\n{answer('each')[1]}"
    else:
        expected = 1, f"Impossible, wherever the last peg ends.\n\n{answer('each')[1]}"
    assert answer("any") == expected, f"{draw(places, start)}\nexpected:\n{expected}"
    return expected[0]


def check_many_endings():
    rng = random.Random(3)
    seen = set()
    for grid, places in BOARDS + [square(1, 1), square(4, 4), centered("triangular", range(1, 6))]:
        full = set(range(len(places))) - {rng.randrange(len(places))}
        for start in (full, play_at_random(rng, all_jumps(grid, places), full, 6)):
            seen |= {check_any(grid, places, start, megabytes) for megabytes in (0, 1)}
    assert seen == {0, 1, 3}

    # Hole 2 is undecided here, and hole 5 is solved.
    grid, places = square(5, 8, lambda r, c: (r, c) not in {(2, 4), (3, 1), (3, 5), (3, 7)})
    assert check_any(grid, places, set(range(36)) - {16, 27}, 1) == 0


def check_random_puzzles(per_board):
    rng = random.Random(1)
    kinds = collections.Counter()
    for grid, places in BOARDS * per_board:
        jumps = all_jumps(grid, places)
        holes = range(len(places))
        start = set(holes) - set(rng.sample(holes, rng.randint(1, 9)))
        reached = play_at_random(rng, jumps, start, rng.randint(1, 30))
        assert check(grid, places, start, reached) == "solved", draw(places, reached)

        # Flipping a line of three keeps the parity classes, so these need a weighting or a search.
        for flips in (1, 20):
            finish = reached
            for jump in rng.sample(jumps, flips):
                finish = finish ^ set(jump)
            kinds[check(grid, places, start, finish)] += 1
        kinds[check(grid, places, start, reached ^ {rng.choice(holes)})] += 1

    print(dict(kinds))
    assert kinds["parity class"] > 0 and kinds["pagoda function"] > 0


def main():
    check_small_puzzles()
    check_boards_in_pieces()
    check_many_surveys()
    check_many_endings()
    check_known_results()
    check_full_search_starts()
    check_random_puzzles(int(sys.argv[1]) if len(sys.argv) > 1 else 3)


main()
