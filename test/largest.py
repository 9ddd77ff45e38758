#!/usr/bin/env python3
"""Runs the largest grammar and game through the built server, and kills it part of the way."""
import os

from large_school import (
    GAMES, SLOTS, TEAMS, call, count_items, enroll_teams, largest_grammar, log_in, print_slowest,
    start, take_turn, wanted_parts,
)

ROUNDS = int(os.environ.get("ROUNDS", 50))  # slow/longest_game.sh plays the most, which is 100.

server = start()
try:
    head = log_in("head")
    language = call(head, "POST", "/languages", body=largest_grammar())["id"]
    teams, tokens = enroll_teams(head)

    verb = ",".join(f"s{s}p0" for s in range(SLOTS))
    setup = dict(name="Largest", language=language, verb=verb, teams=teams, rounds=ROUNDS, hand_size=12)
    board, *others = [call(head, "POST", "/games", body=setup) for _ in range(GAMES)]

    game = board["id"]
    while board["status"] != "over":
        token = tokens[board["turn"]["team"]]
        board = take_turn(token, call(token, "GET", "/games/{}", game))
    board = call(head, "GET", "/games/{}", game)
    assert all(team["score"] > 0 for team in board["teams"])
    last_page = call(head, "GET", "/games/{}/moves?from={}&limit=100", game, TEAMS * ROUNDS - 100)
    assert len(last_page["items"]) == 100

    # These two look at every game that's still running.
    call(head, "PUT", "/languages/{}", language, body=call(head, "GET", "/languages/{}", language))
    decision = {"verdict": "spelled", "spelling": "sawa"}
    call(head, "PUT", "/languages/{}/exceptions/{}", language, verb, body=decision)

    for other in others:
        move = {"part": wanted_parts(other)[0], "question": "Is it right?"}
        call(tokens["team0"], "POST", "/games/{}/moves", other["id"], body=move)

    server.kill()
    server.wait()
    server = start()
    assert call(head, "GET", "/games/{}", game) == board
    assert call(head, "GET", "/games/{}", others[0]["id"])["word"]["spelling"] == "sawa"
    assert count_items(head, "/doubts") == GAMES - 1
    assert count_items(head, "/games") == GAMES

    # Every word turns doubtful, even the one in the game that's over.
    grammar = call(head, "GET", "/languages/{}", language)
    for part in grammar["slots"][0]["parts"]:
        part["is_doubtful"] = True
    call(head, "PUT", "/languages/{}", language, body=grammar)
    call(head, "DELETE", "/languages/{}/exceptions/{}", language, verb)
    assert count_items(head, "/doubts") == (GAMES - 1) + GAMES

    server.terminate()
    assert server.wait(30) == 0, "the server didn't stop cleanly"
finally:
    server.kill()
    print_slowest("The slowest calls:")
