#!/usr/bin/env python3
"""Tries the built server over real sockets. PROGRAM is its path, and PORT a free port."""
import os
import socket
import subprocess

PORT = int(os.environ["PORT"])


class Client:
    def __init__(self):
        self.socket = socket.create_connection(("127.0.0.1", PORT), timeout=30)
        self.lines = self.socket.makefile("r")

    def send(self, line):
        self.socket.sendall(line.encode() + b"\n")

    def read_until(self, text):
        """Returns what arrives, up to the end of the first line that holds the text."""
        seen = ""
        for line in self.lines:
            seen += line
            if text in line:
                return seen
        raise AssertionError(f"the connection closed before {text!r}, after:\n{seen}")


def draws_the_boulder():
    client = Client()
    client.send("map")
    assert client.read_until("18 ").count("~") == 108


command = [os.environ["PROGRAM"], "--listen", f"127.0.0.1:{PORT}"]
with subprocess.Popen(command, stdout=subprocess.PIPE) as server:
    try:
        assert server.stdout.readline().startswith(b"listening on")
        draws_the_boulder()
    finally:
        server.terminate()
assert server.returncode == 0
