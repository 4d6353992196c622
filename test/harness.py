"""What the scripts that try the built server share. PROGRAM is its path, and PORT a free port."""
import contextlib
import os
import re
import socket
import subprocess
import time

PORT = int(os.environ["PORT"])


@contextlib.contextmanager
def server(*options, port=PORT):
    """Runs the server for the length of a `with`, and then checks that it shuts down cleanly."""
    command = [os.environ["PROGRAM"], "--listen", f"127.0.0.1:{port}", *options]
    with subprocess.Popen(command, stdout=subprocess.PIPE) as process:
        try:
            assert process.stdout.readline().startswith(b"listening on")
            yield
        finally:
            process.terminate()
    assert process.returncode == 0


class Client:
    """Reads from its socket only when it's asked to. `told` has all that it has returned."""

    def __init__(self, address="127.0.0.1", port=PORT, holds_little=False):
        self.socket, self.unread, self.returned = socket.socket(), "", []
        if holds_little:
            self.socket.setsockopt(socket.SOL_SOCKET, socket.SO_RCVBUF, 2048)
            self.socket.setsockopt(socket.IPPROTO_TCP, socket.TCP_MAXSEG, 536)
        self.socket.settimeout(30)
        self.socket.bind((address, 0))
        self.socket.connect(("127.0.0.1", port))

    @property
    def told(self):
        return "".join(self.returned)

    def send(self, line):
        self.socket.settimeout(30)
        self.socket.sendall(line.encode() + b"\n")

    def close(self):
        self.socket.close()

    def read_until(self, text, patience=30):
        """Returns what arrives, up to the end of the first line that holds the text."""
        searched = 0
        while (at := self.unread.find(text, searched)) < 0 or "\n" not in self.unread[at:]:
            searched = self.unread.rfind("\n") + 1
            is_open = self._receive(patience)
            assert is_open, f"the connection closed before {text!r}, after:\n{self.unread}"
        return self._take(self.unread.index("\n", at) + 1)

    def read_until_closed(self):
        while self._receive(30):
            pass
        return self._take(len(self.unread))

    def listen(self, until):
        """Returns what arrives before that time."""
        with contextlib.suppress(TimeoutError):
            while (left := until - time.monotonic()) > 0:
                is_open = self._receive(left)
                assert is_open, "the connection closed"
        return self._take(len(self.unread))

    def ask(self, line, answer):
        """Sends a line whose answer should come at once, and returns what arrives up to that."""
        self.send(line)
        return self.read_until(answer, patience=5)

    def _receive(self, seconds):
        self.socket.settimeout(seconds)
        arrived = self.socket.recv(1 << 16)
        self.unread += arrived.decode()
        return bool(arrived)

    def _take(self, size):
        taken, self.unread = self.unread[:size], self.unread[size:]
        self.returned.append(taken)
        return taken


def resume_line(told):
    return re.search(r"resume \w+ \w{32}", told)[0]


def start_a_game(game, players):
    """Seats ann, bob, cy and dee, as far as there are players, and has each read their briefing."""
    for name, client in zip(["ann", "bob", "cy", "dee"], players):
        client.ask(f"join {game} {name}", "  resume ")
    players[0].send("start")
    for client in players:
        client.read_until("Decade 1 of 10.", patience=5)
