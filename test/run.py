#!/usr/bin/env python3
"""Builds a ship with the most parts allowed on the real server, for a crowd to try and watch,
and checks that it's still on the shelf after a kill. The crowd also hears the longest talk, and
the film is replayed through a pipe. Then uses up an address's bottles.
The test runner sets PROGRAM and PORT."""
import os
import socket
import subprocess
import time

PORT = int(os.environ["PORT"])
CROWD = 50


def start_server(*options):
    command = [os.environ["PROGRAM"], "--listen", f"127.0.0.1:{PORT}", *options]
    server = subprocess.Popen(command, stdout=subprocess.PIPE)
    assert server.stdout.readline().startswith(b"listening on")
    return server


class Player:
    def __init__(self, verb, name, address="127.0.0.1"):
        self.name = name
        self.socket = socket.create_connection(
            ("127.0.0.1", PORT), timeout=60, source_address=(address, 0)
        )
        self.lines = self.socket.makefile()
        self.send(f"{verb} {name} tar-and-twine")
        self.read_until("Welcome")

    def send(self, line):
        self.socket.sendall(f"{line}\r\n".encode())

    def read_until(self, start):
        for line in self.lines:
            if line.startswith(start):
                return
            assert not line.startswith(("!", "SNAG")), line
        raise AssertionError(f"{self.name} was never told: {start}")

    def work(self, *jobs):
        for job in jobs:
            self.send(job)
            self.read_until(f"{self.name} ")

    def fit(self, kind, part, design, place):
        self.work(f"{kind} {part} {design}", f"feed {part}", "in", f"fasten {part} {place}", "out")


def build_hedgehog(ann):
    ann.send("begin demijohn Hedgehog")
    ann.fit("hull", "keel", f"{'=' * 24} {'#' * 24}", "10 0")
    for i in range(15):
        ann.fit("hull", f"block{i}", "#", f"{34 + i % 2} {i // 2}")
    for i in range(12):
        ann.fit("mast", f"mast{i}", "1", f"{10 + 2 * i} 2")
        ann.fit("sail", f"sail{i}", "left 1", f"on mast{i}")
    ann.send("hull extra #")
    ann.read_until("! A ship has at most 40 parts.")


def keep_every_slack(ann, crowd):
    """Gives the sails threads too, and then changes the slack of every thread at once."""
    ann.work("in", *[f"tie sail{i}" for i in range(12)], "out")
    slacks = [f"{kind}{i} {2 * i + 1}" for kind in ["sail", "mast"] for i in range(12)]
    ann.send(f"try {' '.join(slacks)}\r\nkeep")
    news = f"ann keeps a trial's slacks: {', '.join(slacks)}.\n"
    ann.read_until(news)
    for fan in crowd:
        fan.read_until(f"* {news}")


def say_the_most(ann, crowd):
    """Fills the longest line with bytes that aren't UTF-8, each of which is heard as three."""
    ann.socket.sendall(b"say " + b"\xff" * 508 + b"\n")
    lines = [f"* ann says: {chr(0xFFFD) * count}\n" for count in [22] * 23 + [2]]
    for fan in crowd:
        fan.read_until(lines[0])
        assert [fan.lines.readline() for _ in lines[1:]] == lines[1:]


def pipe_in_replays(count=250):
    """Asks for a whole burst of films, and only reads them after closing its sending side."""
    piper = Player("signup", "piper")
    piper.send("\r\n".join(["replay 1"] * count))
    piper.socket.shutdown(socket.SHUT_WR)
    heard = piper.lines.read()
    assert heard.count('"LOVELY,"') == count and heard.endswith("pushes the cork home.\n")


def try_all_at_once(crowd, passerby, rounds=20):
    """If each of the passerby's commands waited for a round of trials, they'd finish last."""
    start = time.monotonic()
    for fan in crowd:
        fan.send("\r\n".join(["try"] * rounds))
    for _ in range(rounds):
        passerby.send("look 1")
        passerby.read_until("The giant waits for: ann.")
    looking = time.monotonic() - start

    for fan in crowd * rounds:
        fan.read_until("  Held by: ann")
    trying = time.monotonic() - start
    assert looking < trying / 2, f"looking took {looking} s, and trying {trying} s"


server = start_server()
try:
    ann = Player("signup", "ann")
    build_hedgehog(ann)
    crowd = [Player("signup", f"fan{i}") for i in range(CROWD)]
    for fan in crowd:
        fan.send("visit 1")
        fan.read_until("Crew: ann.")

    ann.work("hold", "in", *[f"tie mast{i} slack {2 * i}" for i in range(12)], "out")
    keep_every_slack(ann, crowd)
    try_all_at_once(crowd, Player("signup", "bo"))
    say_the_most(ann, crowd)
    ann.work("release")
    for player in [ann] + crowd:
        player.read_until('* The giant shelves "Hedgehog", by ann.')

    server.kill()
    server.wait()
    server = start_server()
    ann = Player("login", "ann")
    ann.send("shelf")
    ann.read_until("    | Built by ann")
    ann.read_until("    | 40 parts")
    pipe_in_replays()

    server.terminate()
    ann.read_until("! The yard is closing.")
    assert server.wait(10) == 0
finally:
    server.kill()

server = start_server("--data", "second-yard")
try:
    for name, numbers in [("ann", range(1, 51)), ("bo", range(51, 101))]:
        player = Player("signup", name)
        for number in numbers:
            player.send(f"begin flask Tub\r\nabandon {number}")
            player.read_until(f"The giant sighs, and rinses out bottle {number}.")

    for cy in [Player("signup", "cy"), Player("login", "cy")]:
        cy.send("begin flask Late")
        cy.read_until("! The giant has handed out enough bottles to your address for now.\n")

    ann = Player("login", "ann", address="127.0.0.2")
    ann.send("begin flask Far")
    ann.read_until('Bottle 101: "Far"')
finally:
    server.kill()
