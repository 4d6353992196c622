#!/usr/bin/env python3
"""Tries the built server with networks that go silent and a player who stops reading, on Linux.

The games run side by side, and take 14 minutes: PROGRAM=tmp/main PORT=9000 slow/outages.py
"""
import ctypes
import socket
import struct
import sys
import time
import traceback
from concurrent.futures import ThreadPoolExecutor
from pathlib import Path

sys.path.insert(0, str(Path(__file__).resolve().parent.parent / "test"))
from harness import PORT, Client, resume_line, server, start_a_game

SO_ATTACH_FILTER, SO_DETACH_FILTER = 26, 27
DROP_EVERYTHING = ctypes.create_string_buffer(struct.pack("HBBI", 0x06, 0, 0, 0))


def go_silent(client):
    time.sleep(0.5)  # This lets the last acknowledgement out.
    program = struct.pack("HP", 1, ctypes.addressof(DROP_EVERYTHING))
    client.socket.setsockopt(socket.SOL_SOCKET, SO_ATTACH_FILTER, program)


def come_back(client):
    client.socket.setsockopt(socket.SOL_SOCKET, SO_DETACH_FILTER, 0)


def announces_a_silent_network(game, line, seconds, resumes):
    ann, bob = Client(), Client()
    start_a_game(game, [ann, bob])
    start = time.monotonic()
    go_silent(ann)
    for second in range(0, 300, 10):
        if second in seconds:
            bob.send(line)
        bob.listen(start + second + 10)
    assert "ann is away." in bob.told, f"{game}: bob wasn't told"

    bob.listen(start + 310)
    if resumes:
        Client().ask(resume_line(ann.told), "Decade 2 of 10. You are A.")
    while not resumes and "The century is over." not in bob.told:
        assert time.monotonic() < start + 610, f"{game}: the century isn't over"
        bob.send("rest")
        bob.listen(time.monotonic() + 1)
    assert bob.told.count("ann is away.") == 1


def rides_out_a_short_outage():
    ann, bob = Client(), Client()
    start_a_game("short", [ann, bob])
    start = time.monotonic()
    go_silent(ann)
    bob.ask("say Still there?", "bob says: Still there?\n")
    time.sleep(30)
    come_back(ann)
    assert ann.listen(start + 100) == "bob says: Still there?\n"
    assert bob.listen(start + 290) == ""


def takes_a_player_back_after_a_long_outage():
    ann, bob = Client(), Client()
    start_a_game("long", [ann, bob])
    start = time.monotonic()
    go_silent(ann)
    bob.ask("say Still there?", "bob says: Still there?\n")
    assert bob.listen(start + 90) == "ann is away.\n"
    come_back(ann)
    assert bob.listen(start + 290) == "ann is back.\n"


def counts_the_moves_of_a_player_who_has_stopped_reading():
    ann = Client(port=PORT + 1, holds_little=True)
    rivals = [Client(port=PORT + 1) for _ in range(3)]
    start_a_game("stalled", [ann] + rivals)
    start = time.monotonic()
    for second in range(815):
        if second % 100 == 80:
            ann.send("auto\ndone")
        for index, rival in enumerate(rivals):
            rival.send("say " + "a" * 200)
            rival.listen(start + second + (index + 1) / 3)

    told = rivals[0].told
    assert [each.count("ann is done.") for each in told.split("Ten years pass.")] == [1] * 8 + [0]
    assert "ann: 0 grown" not in told
    assert len(ann.listen(time.monotonic() + 3)) > 112 << 10  # The two sockets hold about 90 KB.
    assert ann.told.count(" says: ") == told.count(" says: ") and "Decade 9 of 10." in ann.told
    assert "ann is done." not in rivals[0].listen(time.monotonic() + 1)


TALK = [("", []), ("say Are you there?", [60]), ("rest", [180]), ("say hi", range(0, 300, 10))]
with server("--turn", "5m"), server("--turn", "100s", port=PORT + 1):
    with ThreadPoolExecutor(20) as pool:
        games = [
            pool.submit(announces_a_silent_network, f"silent{number}{resumes}", line, seconds, resumes)
            for number, (line, seconds) in enumerate(TALK)
            for resumes in [0, 1]
        ]
        games.append(pool.submit(rides_out_a_short_outage))
        games.append(pool.submit(takes_a_player_back_after_a_long_outage))
        games.append(pool.submit(counts_the_moves_of_a_player_who_has_stopped_reading))
    failures = [game.exception() for game in games if game.exception()]
    for failure in failures:
        traceback.print_exception(failure)
    assert not failures
