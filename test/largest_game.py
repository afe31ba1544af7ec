#!/usr/bin/env python3
"""Plays the largest game and the largest match through the built server: six people, and a village
on every square. Then they all join a rematch whose link changes, and each removes the match from
their Results."""
import json
import os
import re
import subprocess
import time
import urllib.error
import urllib.request
import uuid
from pathlib import Path

SIDE = 27
PLAYERS = 6
SCORE = 32 + 16 + 8 + 4 + 2  # A player's five dishes, each doubled by every unfolding after it.
LOG = Path("server.log")


class Player:
    def __init__(self, name):
        self.cookie = ""
        form = {"name": name, "email": f"{name}@example.com", "password": "a-long-password"}
        logged = len(LOG.read_text())
        self.call("account/join", **form, code=None)
        self.call("account/join", **form, code=wait_for_log(r"mail:   (\w+-\w+-\w+)\n", logged))

    def call(self, export, **arguments):
        headers = {
            "content-type": "application/json",
            "cookie": self.cookie,
            "idempotency-key": uuid.uuid4().hex,
        }
        address = f"{os.environ['URL']}/_calls/{export}"
        request = urllib.request.Request(address, json.dumps(arguments).encode(), headers)
        try:
            reply = urllib.request.urlopen(request, timeout=30)
        except urllib.error.HTTPError as refusal:
            raise SystemExit(f"{export} was refused: {refusal.read().decode()}")
        if cookies := reply.headers.get_all("set-cookie"):
            self.cookie = "; ".join(cookie.split(";")[0] for cookie in cookies)
        return json.loads(reply.read() or "null")


def wait_for_log(pattern, start=0):
    for _ in range(600):
        if found := re.search(pattern, LOG.read_text()[start:]):
            return found.group(1)
        time.sleep(0.05)
    raise SystemExit(f"The server never logged {pattern}:\n{LOG.read_text()[start:]}")


def start(players, is_match):
    host = players[0]
    villages = [[{"x": x, "y": y}, "pie"] for x in range(SIDE) for y in range(SIDE)]
    county = {"size": "large", "villages": villages}
    picnic = host.call("hosting/create", title="Feast", county=county)
    code = host.call("picnics/one", id=picnic)["invitation"]
    for guest in players[1:]:
        guest.call("guests/accept", code=code)
    host.call("hosting/set_match", id=picnic, is_match=is_match)
    host.call("hosting/start", id=picnic)
    return picnic


def play_game(players, picnic, game):
    # Each fold is an edge, and the grid line that it lies on by then.
    folds = [("east", 16), ("west", 12), ("north", 12), ("north", 9), ("south", 15)]
    free = [(x, y) for x in range(12, 16) for y in range(12, 15)]
    moves = []
    for number, (edge, line) in enumerate(folds):
        lead = (game + number) % PLAYERS
        order = players[lead:] + players[:lead]
        for player in order:
            x, y = free.pop()
            moves.append((player, {"place": [{"x": x, "y": y}, "pie"]}))

        # Every dish scores, so everyone is level, and whoever went last unfolds.
        moves.append((order[-1], {"unfold": edge}))
        is_sideways = edge in ("east", "west")
        free += [(2 * line - 1 - x, y) if is_sideways else (x, 2 * line - 1 - y) for x, y in free]

    for seen, (player, move) in enumerate(moves):
        assert players[0].call("absences/overdue_seat", id=picnic) is None
        player.call("turns/make_move", id=picnic, moves_seen=seen, move=move, game_seen=game)


def play_picnic(players, is_match):
    picnic = start(players, is_match)
    for game in range(PLAYERS if is_match else 1):
        if game > 0:
            players[game].call("matches/next_game", id=picnic, game_seen=game - 1)
        play_game(players, picnic, game)

    stage = players[0].call("picnics/one", id=picnic)["stage"]
    assert stage == {"finished": [SCORE] * PLAYERS}, stage
    return picnic


def check_results(host):
    lines = [(it["place"], it["fed"], it["best"]) for it in host.call("results/mine")["outings"]]
    assert lines == [(1, SCORE * PLAYERS, SCORE), (1, SCORE, SCORE)], lines


def check_rematch_outlasts_new_link(players, picnic):
    host = players[0]
    rematches = [player.call("hosting/play_again", id=picnic) for player in players]
    host.call("guests/new_link", id=rematches[0])
    rematches += [player.call("hosting/play_again", id=picnic) for player in players]
    assert len(set(rematches)) == 1, rematches
    host.call("hosting/call_off", id=rematches[0])


def check_removal_leaves_single_game(player, match):
    assert len(player.call("results/mine")["outings"]) == 2
    player.call("results/remove", id=match)
    left = player.call("results/mine")
    assert [it["fed"] for it in left["outings"]] == [SCORE], left
    assert [it["level"] for it in left["rivals"]] == [1] * (PLAYERS - 1), left
    assert [it["is_match"] for it in player.call("picnics/mine")] == [False]


def main():
    players = [Player(f"player{seat}") for seat in range(PLAYERS)]
    play_picnic(players, is_match=False)
    match = play_picnic(players, is_match=True)
    check_results(players[0])
    check_rematch_outlasts_new_link(players, match)
    for player in players:
        check_removal_leaves_single_game(player, match)


with LOG.open("w") as log:
    settings = {**os.environ, "SMTP": "log"}
    server = subprocess.Popen([os.environ["PROGRAM"]], env=settings, stdout=log, stderr=log)
try:
    wait_for_log(r"ready (\d+)")
    main()
finally:
    server.terminate()
    server.wait()
