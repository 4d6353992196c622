#!/usr/bin/env python3
"""Tries the built server with networks that go silent and a player who stops reading, on Linux.

The games run side by side, and take 14 minutes: PROGRAM=tmp/main PORT=9000 slow/outages.py
"""
import ctypes
import os
import re
import socket
import struct
import subprocess
import time
import traceback
from concurrent.futures import ThreadPoolExecutor

PORT = int(os.environ["PORT"])
SO_ATTACH_FILTER, SO_DETACH_FILTER = 26, 27
DROP_EVERYTHING = ctypes.create_string_buffer(struct.pack("HBBI", 0x06, 0, 0, 0))


class Client:
    def __init__(self, port=PORT, holds_little=False):
        self.socket, self.told = socket.socket(), ""
        if holds_little:
            self.socket.setsockopt(socket.SOL_SOCKET, socket.SO_RCVBUF, 2048)
            self.socket.setsockopt(socket.IPPROTO_TCP, socket.TCP_MAXSEG, 536)
        self.socket.connect(("127.0.0.1", port))

    def send(self, line):
        self.socket.sendall(line.encode() + b"\n")

    def listen(self, until, for_text=None):
        """Returns what arrives before that time, or until the text has."""
        start = len(self.told)
        while (left := until - time.monotonic()) > 0:
            self.socket.settimeout(left)
            try:
                arrived = self.socket.recv(1 << 16)
            except TimeoutError:
                break
            assert arrived, "the connection closed"
            self.told += arrived.decode()
            if for_text and for_text in self.told[start:]:
                break
        return self.told[start:]

    def ask(self, line, answer):
        self.send(line)
        told = self.listen(time.monotonic() + 5, answer)
        assert answer in told, told

    def go_silent(self):
        time.sleep(0.5)  # This lets the last acknowledgement out.
        program = struct.pack("HP", 1, ctypes.addressof(DROP_EVERYTHING))
        self.socket.setsockopt(socket.SOL_SOCKET, SO_ATTACH_FILTER, program)

    def come_back(self):
        self.socket.setsockopt(socket.SOL_SOCKET, SO_DETACH_FILTER, 0)


def start_a_game(game, players):
    """Returns when it began."""
    for name, client in zip(["ann", "bob", "cy", "dee"], players):
        client.ask(f"join {game} {name}", "  resume ")
    players[0].ask("start", "be `done`.")
    return time.monotonic()


def announces_a_silent_network(game, line, seconds, resumes):
    ann, bob = Client(), Client()
    start = start_a_game(game, [ann, bob])
    ann.go_silent()
    for second in range(0, 300, 10):
        if second in seconds:
            bob.send(line)
        bob.listen(start + second + 10)
    assert "ann is away." in bob.told, f"{game}: bob wasn't told"

    bob.listen(start + 310)
    if resumes:
        Client().ask(re.search(r"resume \w+ \w{32}", ann.told)[0], "Decade 2 of 10. You are A.")
    while not resumes and "The century is over." not in bob.told:
        assert time.monotonic() < start + 610, f"{game}: the century isn't over"
        bob.send("rest")
        bob.listen(time.monotonic() + 1)
    assert bob.told.count("ann is away.") == 1


def rides_out_a_short_outage():
    ann, bob = Client(), Client()
    start = start_a_game("short", [ann, bob])
    ann.go_silent()
    bob.ask("say Still there?", "bob says: Still there?\n")
    time.sleep(30)
    ann.come_back()
    assert ann.listen(start + 100) == "bob says: Still there?\n"
    assert bob.listen(start + 290) == ""


def takes_a_player_back_after_a_long_outage():
    ann, bob = Client(), Client()
    start = start_a_game("long", [ann, bob])
    ann.go_silent()
    bob.ask("say Still there?", "bob says: Still there?\n")
    assert bob.listen(start + 90) == "ann is away.\n"
    ann.come_back()
    assert bob.listen(start + 290) == "ann is back.\n"


def counts_the_moves_of_a_player_who_has_stopped_reading():
    ann, rivals = Client(PORT + 1, holds_little=True), [Client(PORT + 1) for _ in range(3)]
    start = start_a_game("stalled", [ann] + rivals)
    for second in range(815):
        if second % 100 == 80:
            ann.send("auto\ndone")
        for index, rival in enumerate(rivals):
            rival.send("say " + "a" * 200)
            rival.listen(start + second + (index + 1) / 3)

    told = rivals[0].told
    assert [each.count("ann is done.") for each in told.split("Ten years pass.")] == [1] * 8 + [0]
    assert "ann: 0 grown" not in told
    assert len(ann.listen(time.monotonic() + 3)) > 112 << 10  # The two sockets hold about 90 KB.
    assert ann.told.count(" says: ") == told.count(" says: ") and "Decade 9 of 10." in ann.told
    assert "ann is done." not in rivals[0].listen(time.monotonic() + 1)


def serve(port, turn):
    command = [os.environ["PROGRAM"], "--listen", f"127.0.0.1:{port}", "--turn", turn]
    server = subprocess.Popen(command, stdout=subprocess.PIPE)
    assert server.stdout.readline().startswith(b"listening on")
    return server


TALK = [("", []), ("say Are you there?", [60]), ("rest", [180]), ("say hi", range(0, 300, 10))]
servers = [serve(PORT, "5m"), serve(PORT + 1, "100s")]
try:
    with ThreadPoolExecutor(20) as pool:
        games = [
            pool.submit(announces_a_silent_network, f"silent{number}{resumes}", line, seconds, resumes)
            for number, (line, seconds) in enumerate(TALK)
            for resumes in [0, 1]
        ]
        games.append(pool.submit(rides_out_a_short_outage))
        games.append(pool.submit(takes_a_player_back_after_a_long_outage))
        games.append(pool.submit(counts_the_moves_of_a_player_who_has_stopped_reading))
    failures = [game.exception() for game in games if game.exception()]
    for failure in failures:
        traceback.print_exception(failure)
    assert not failures
finally:
    for server in servers:
        server.terminate()
        server.wait()
