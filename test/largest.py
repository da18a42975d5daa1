#!/usr/bin/env python3
# Plays the largest game that the club allows against the built server: an 8 by 8 board, eight kinds
# of piece with 48 slides each, and a full note and five replies with every move. It has a pace,
# and its players take all their leave a day at a time. It's played twice, to an agreed draw and to
# a claimed one.
import json, os, re, subprocess, time, urllib.error, urllib.request, uuid

URL = os.environ["URL"]
EMBLEMS = ["crown", "castle", "shield", "sword", "mail", "bike", "ship", "anchor"]
PLIES = 400


class Member:
    def __init__(self):
        self.opener = urllib.request.build_opener(
            urllib.request.ProxyHandler({}), urllib.request.HTTPCookieProcessor())

    def call(self, path, **arguments):
        headers = {"content-type": "application/json", "idempotency-key": str(uuid.uuid4())}
        request = urllib.request.Request(f"{URL}/_calls/{path}", json.dumps(arguments).encode(), headers)
        try:
            return json.load(self.opener.open(request, timeout=60))
        except urllib.error.HTTPError as refusal:
            raise SystemExit(f"{path} was refused: {refusal.read().decode()}")


def eventually(attempt):
    for _ in range(300):
        try:
            return attempt()
        except (OSError, IndexError):
            time.sleep(0.1)
    return attempt()


def square(file, rank):
    return {"file": file, "rank": rank}


def move(file, from_rank, to_rank):
    return {"from": square(file, from_rank), "to": square(file, to_rank)}


def largest_design():
    # The long steps can't capture, or the crowns would start under attack.
    steps = [
        {"right": x, "forward": y, "gait": "slide", "purpose": "either" if x * x + y * y <= 2 else "moving"}
        for x in range(-3, 4) for y in range(-3, 4) if x or y
    ]
    setup = [
        {"square": square(file, rank), "piece": {"side": side, "emblem": emblem if rank in (0, 7) else "mail"}}
        for side, ranks in [("white", (0, 1)), ("black", (6, 7))]
        for rank in ranks for file, emblem in enumerate(EMBLEMS)
    ]
    kinds = [{"emblem": emblem, "name": emblem.ljust(20, "x"), "steps": steps} for emblem in EMBLEMS]
    rules = {"files": 8, "ranks": 8, "kinds": kinds, "protected": "crown", "setup": setup}
    return {"name": "n" * 40, "story": "s" * 400, "rules": rules}


def open_club(white, black):
    eventually(lambda: white.call("account/sign_in", email="admin@example.com", password="a-password"))
    joining = {"name": "Bo", "email": "bo@example.com", "password": "a-password"}
    black.call("account/join", code=None, **joining)
    code = eventually(lambda: re.findall(r"\w{4}-\w{4}-\w{4}", open("server.log").read())[-1])
    black.call("account/join", code=code, **joining)

    rulebook_id = white.call("rulebooks/add", design=largest_design())
    white.call("rulebooks/publish", seen=white.call("rulebooks/get", id=rulebook_id))
    return rulebook_id


def play_out(players, rulebook_id):
    game_id = players[0].call("challenges/send", rulebook_id=rulebook_id, invitee_id=None, side="white", pace=14)
    players[1].call("challenges/accept", id=game_id, pace=14)
    shuffle = [move(7, 1, 2), move(7, 6, 5), move(7, 2, 1), move(7, 5, 6)]
    advance = [(1, 2), (6, 5)]
    started = time.monotonic()
    for ply in range(PLIES):
        side = ply % 2
        plans = [
            {"answer": move(file, *advance[1 - side]), "reply": move(file, *advance[side])}
            for file in range(2, 7)
        ]
        players[side].call("turns/send", id=game_id, ply=ply, move=shuffle[ply % 4], note="n" * 200, plans=plans)

    print(f"A move took {(time.monotonic() - started) / PLIES * 1000:.1f} ms.")
    records = [player.call("games/get", id=game_id) for player in players]
    assert [len(record["turns"]) for record in records] == [PLIES, PLIES]
    assert [len(record["my_plans"]) for record in records] == [0, 5]
    last_moved = [records[0]["turns"][ply]["played_at"] for ply in (-1, -2)]
    assert [record["opponent_active_at"] for record in records] == last_moved
    return game_id


def play():
    players = [Member(), Member()]
    rulebook_id = open_club(*players)
    game_id, claimed_id = play_out(players, rulebook_id), play_out(players, rulebook_id)
    for player in players:
        for _ in range(30):
            player.call("leave/begin", days=1)
            player.call("leave/end")
        assert player.call("leave/mine")["days_left"] == 0

    started = time.monotonic()
    desk = players[0].call("games/mine")
    print(f"The desk took {(time.monotonic() - started) * 1000:.1f} ms.")
    assert [game["prospects"]["draw_ground"] for game in desk] == ["repetition"] * 2

    players[1].call("endings/claim_draw", id=claimed_id, ply=PLIES)
    assert players[0].call("games/get", id=claimed_id)["game"]["outcome"] == {"draw_claimed": "repetition"}

    players[1].call("endings/ask_for_draw", id=game_id, ply=PLIES)
    players[0].call("endings/agree_to_draw", id=game_id, ply=PLIES)
    assert players[1].call("games/get", id=game_id)["game"]["outcome"] == "drawn"


settings = {"ADMIN_EMAIL": "admin@example.com", "ADMIN_PASSWORD": "a-password", "SMTP": "log"}
with open("server.log", "w") as log:
    server = subprocess.Popen([os.environ["PROGRAM"]], env=os.environ | settings, stdout=log, stderr=log)
try:
    play()
finally:
    server.terminate()
    server.wait()
