#!/usr/bin/env python3
"""Changes the teams of a game that has the largest grammar and the most teams, with a kill."""
import os

from large_school import (
    PASSWORD, SLOTS, TEAMS, Refused, call, largest_grammar, log_in, print_slowest, start,
)

PUPILS = 100
FULL_TEAMS = int(os.environ.get("FULL_TEAMS", 2))  # slow/largest_teams.sh fills all 12.
PUPIL = "/games/{}/pupils/{}"


def enroll(name):
    person = {"name": name, "password": PASSWORD, "role": "pupil"}
    return call(head, "POST", "/people", body=person)["id"]


def put(pupil, team):
    return call(head, "PUT", PUPIL, game, pupil, body={"team": f"team{team}"})


def rosters(board):
    return [team["pupils"] for team in board["teams"]]


server = start()
try:
    head = log_in("head")
    language = call(head, "POST", "/languages", body=largest_grammar())["id"]
    sizes = [PUPILS if t < FULL_TEAMS else 1 for t in range(TEAMS)]
    ids = [[enroll(f"t{t}p{p}") for p in range(size)] for t, size in enumerate(sizes)]
    teams = [{"name": f"team{t}", "pupils": pupils[:1]} for t, pupils in enumerate(ids)]
    verb = ",".join(f"s{s}p0" for s in range(SLOTS))
    setup = dict(name="Largest", language=language, verb=verb, teams=teams, rounds=100, hand_size=12)
    first = call(head, "POST", "/games", body=setup)
    game = first["id"]

    for t, pupils in enumerate(ids):
        for pupil in pupils:
            board = put(pupil, t)
    assert board["teams"] == [dict(team, pupils=pupils) for team, pupils in zip(first["teams"], ids)]
    try:
        put(ids[0][0], 1)
        assert False, "a full team took another pupil"
    except Refused as refusal:
        assert refusal.args == ("team_full",)

    call(head, "DELETE", PUPIL, game, ids[1].pop(0))
    ids[1].append(ids[0].pop(0))
    changed = put(ids[1][-1], 1)

    # A pupil has left each of the first two teams, so only those are dealt again.
    assert rosters(changed) == ids and changed["teams"][2:] == board["teams"][2:]
    for team, was in zip(changed["teams"][:2], first["teams"]):
        assert team["hand"] != was["hand"] and team["target"]["points"] == 2 and team["score"] == 0

    server.kill()
    server.wait()
    server = start()
    board = call(head, "GET", "/games/{}", game)
    assert board["teams"] == changed["teams"]
    assert board["word"] == first["word"] and board["turn"]["deadline"] == first["turn"]["deadline"]

    server.terminate()
    assert server.wait(30) == 0, "the server didn't stop cleanly"
finally:
    server.kill()
    print_slowest("The slowest calls:")
