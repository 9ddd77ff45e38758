#!/usr/bin/env python3
"""Gives the largest grammar the most families, and has them cut off the targets of its games."""
import os
import random

from large_school import (
    PARTS, SLOTS, Refused, call, count_items, enroll_teams, largest_grammar, log_in, print_slowest,
    start, take_turn,
)

FAMILIES, NAMED = 500, 50
GAMES = int(os.environ.get("GAMES", 10))  # slow/largest_families.sh has the most, which is 200.
REJECTED = {"verdict": "rejected", "note": "n" * 1000}
rng = random.Random(1)


def decide(parts, verdict):
    call(head, "PUT", "/languages/{}/families/{}", language, ",".join(parts), body=verdict)


def withdraw(parts):
    call(head, "DELETE", "/languages/{}/families/{}", language, ",".join(parts))


def shaped(parts):
    return {"verdict": "shaped", "shapes": {part: "𐐨" * 200 for part in parts}, "note": "n" * 1000}


def around_the_word():
    """Returns a family that names every slot, and holds the first verb."""
    others = rng.sample([f"s{s}p{p}" for s in range(1, SLOTS) for p in range(1, PARTS)], NAMED - SLOTS)
    return first_verb + others


def set_doubt(is_doubtful):
    grammar = call(head, "GET", "/languages/{}", language)
    for part in grammar["slots"][0]["parts"]:
        part["is_doubtful"] = is_doubtful
    call(head, "PUT", "/languages/{}", language, body=grammar)


def start_games():
    setup = dict(name="Large", language=language, verb=",".join(first_verb), teams=teams, hand_size=12)
    return [call(head, "POST", "/games", body=setup) for _ in range(GAMES)]


def targets(games):
    boards = [call(head, "GET", "/games/{}", game["id"]) for game in games]
    return [team.get("target") for board in boards for team in board["teams"]]


server = start()
try:
    head = log_in("head")
    language = call(head, "POST", "/languages", body=largest_grammar())["id"]
    teams, tokens = enroll_teams(head)
    first_verb = [f"s{s}p0" for s in range(SLOTS)]

    # These reject every part but the first verb's, except in the first slot and a run of the second.
    last, *runs = [
        [f"s{slot}p{p}" for p in range(first, min(first + NAMED, PARTS))]
        for slot in range(1, SLOTS)
        for first in range(1, PARTS, NAMED)
    ]
    for parts in runs:
        decide(parts, REJECTED)
    spares = [around_the_word() for _ in range(FAMILIES - len(runs) - 1)]
    for parts in spares:
        decide(parts, shaped(parts))

    games = start_games()
    assert all(len(target["meanings"]) == 2 for target in targets(games))
    print_slowest("With two slots open:")

    # Every target is cut off, and a search for two moves finds none.
    decide(last, REJECTED)
    assert all(len(target["meanings"]) == 1 for target in targets(games))
    assert count_items(head, f"/languages/{language}/families") == FAMILIES
    try:
        decide(["s0p1"], REJECTED)
        raise AssertionError("a language took one family too many")
    except Refused as refusal:
        assert refusal.args == ("conflict",), refusal

    for _ in teams:
        board = call(head, "GET", "/games/{}", games[0]["id"])
        take_turn(tokens[board["turn"]["team"]], board)
    assert call(head, "GET", "/games/{}/moves", board["id"])["items"]
    print_slowest("With one slot open:")

    # No move is open at all, so the games wait, and the teams keep their targets.
    withdraw(spares.pop())
    kept = targets(games)
    decide(["s2p0"], REJECTED)
    set_doubt(False)
    assert targets(games) == kept and count_items(head, "/doubts") == GAMES
    withdraw(["s2p0"])
    assert targets(games) == kept and count_items(head, "/doubts") == 0
    print_slowest("With no move open:")

    # Every game waits on a doubt, which an exception leaves and a revision clears.
    set_doubt(True)
    for game in games:
        board = call(head, "GET", "/games/{}", game["id"])
        assert take_turn(tokens[board["turn"]["team"]], board)["status"] == "awaiting_teacher"
    call(head, "PUT", "/languages/{}/exceptions/{}", language, ",".join(first_verb), body=REJECTED)
    assert count_items(head, "/doubts") >= GAMES
    set_doubt(False)
    assert count_items(head, "/doubts") == 0
    print_slowest("With waiting moves:")

    for game in games:
        call(head, "DELETE", "/games/{}", game["id"])
    call(head, "DELETE", "/languages/{}", language)
    print_slowest("Deleting:")
finally:
    server.kill()
