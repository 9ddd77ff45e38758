"""What the scripts that run the built server at its limits have in common."""
import json
import os
import subprocess
import time
import urllib.error
import urllib.request

SLOTS, PARTS, RULES, TEAMS, GAMES = 20, 500, 1000, 12, 200
PASSWORD = "a long password"
slowest = {}


class Refused(Exception):
    """Holds the error's code."""


def start():
    settings = dict(os.environ, ADMIN_NAME="head", ADMIN_PASSWORD=PASSWORD)
    with open("server.log", "a") as log:
        server = subprocess.Popen(
            [os.environ["PROGRAM"]], env=settings, stdout=subprocess.PIPE, stderr=log
        )
    assert server.stdout.readline(), "the server didn't start"
    return server


def call(token, method, route, *ids, body=None):
    request = urllib.request.Request(os.environ["URL"] + route.format(*ids), method=method)
    if token:
        request.add_header("Authorization", f"Bearer {token}")
    if body is not None:
        request.data = json.dumps(body, ensure_ascii=False).encode()
        request.add_header("Content-Type", "application/json")
    began = time.monotonic()
    try:
        with urllib.request.urlopen(request, timeout=60) as response:
            reply = response.read()
    except urllib.error.HTTPError as error:
        raise Refused(json.load(error)["error"])
    name = f"{method} {route}"
    slowest[name] = max(slowest.get(name, 0), time.monotonic() - began)
    return json.loads(reply) if reply else None


def count_items(token, path, cursor=""):
    page = call(token, "GET", path + "?limit=100&from={}", cursor)
    return len(page["items"]) + (count_items(token, path, page["next"]) if "next" in page else 0)


def log_in(name):
    return call(None, "POST", "/login", body={"name": name, "password": PASSWORD})["token"]


def largest_grammar():
    def part(slot, number):
        spelling = f"i{'ʔę́' * 65}{number}a"
        return {"id": f"s{slot}p{number}", "spelling": spelling, "meaning": f"{number:.>200}"}

    slots = [{"name": f"slot {s}", "parts": [part(s, p) for p in range(PARTS)]} for s in range(SLOTS)]
    rules = [dict(left=f"{r}a", right="i", becomes=f"{r}e", note="n" * 1000) for r in range(RULES)]
    return {"name": "Largest", "slots": slots, "rules": rules}


def wanted_parts(board):
    """Returns the parts that the team to move needs for its target."""
    team = next(team for team in board["teams"] if team["name"] == board["turn"]["team"])
    return [
        piece["part"]
        for piece in team["hand"]
        if {"slot": piece["slot"], "meaning": piece["meaning"]} in team["target"]["meanings"]
        and piece["part"] not in board["word"]["verb"].split(",")
    ]


def take_turn(token, board):
    for part in wanted_parts(board):
        try:
            return call(token, "POST", "/games/{}/moves", board["id"], body={"part": part})
        except Refused as refusal:
            assert refusal.args == ("repeated_part",)
    return call(token, "POST", "/games/{}/pass", board["id"])


def enroll_teams(head):
    """Returns the teams, and each one's token by its name."""
    teams, tokens = [], {}
    for name in (f"team{t}" for t in range(TEAMS)):
        pupil = call(head, "POST", "/people", body={"name": name, "password": PASSWORD, "role": "pupil"})
        teams.append({"name": name, "pupils": [pupil["id"]]})
        tokens[name] = log_in(name)
    return teams, tokens


def print_slowest(heading):
    """Prints each route's slowest call since the last time."""
    print(heading, flush=True)
    for name, seconds in slowest.items():
        print(f"{seconds * 1000:6.0f} ms  {name}")
    slowest.clear()
