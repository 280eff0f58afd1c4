#!/usr/bin/env python3
"""Fills a small server's memory, and checks that every request is still answered.

MEGABYTES is its memory limit. SHIPMENTS is the most shipments that help to fill it. With none,
deposits do it all, which is slower.
"""
import os
import random
from concurrent.futures import ThreadPoolExecutor
from itertools import count

from harness import Client, Server

MEGABYTES = int(os.environ.get("MEGABYTES", "128"))
SHIPMENTS = int(os.environ.get("SHIPMENTS", "330"))
GRADE = "fe=62 sio2=4 al2o3=2 p=0.1"
CUTS = [f"top p{pile} {station} 24999.000" for pile in range(3) for station in range(1, 101)]


def is_done(client, request):
    """Returns whether a request got its usual reply. It may only be refused for lack of memory."""
    reply = client.send(request)
    if isinstance(reply, list) or reply.startswith("OK"):
        return True
    assert reply.startswith("ERR down "), (request, reply)
    return False


def lay(client, lots):
    for lot in lots:
        pile = f"p{lot // 250}"
        if lot % 250 == 0 and not is_done(client, f"PILE {pile} 100"):
            return
        if not is_done(client, f"DEPOSIT {lot} {pile} 1 100 10000 {GRADE}"):
            return


def ship(client, number):
    """Each shipment's record takes about 250 KB."""
    requests = [f"ORDER s{number} tonnes=5/5/5 fe=61/62/63", f"BEGIN s{number}"]
    requests += ["CUT face p3 1 0.25"] * 20 + ["COMMIT"]
    return all(is_done(client, request) for request in requests)


def fill(client):
    for number in range(SHIPMENTS):
        if not ship(client, number):
            client.send("ABORT")
            break
    lay(client, count(1000))


def cuts_of(client):
    return [" ".join(line.split()[1:5]).replace("tonnes=", "") for line in client.send("TRIAL")]


def a_trial_outlasts_full_memory(client):
    fill(client)
    client.accepts("BEGIN c")
    kept = [cut for cut in CUTS if is_done(client, f"CUT {cut}")]
    print(f"{len(kept)} cuts were accepted")
    is_done(client, "RANK 100 1")
    if is_done(client, "DROP 1"):
        del kept[0]
    is_done(client, "BLEND")
    assert kept and cuts_of(client) == kept

    reply = client.send("COMMIT")
    other = Client()
    is_done(other, "SHIPMENTS")
    if reply.startswith("ERR down "):
        assert cuts_of(client) == kept and other.send("CUTS c") == []
    else:
        assert reply.startswith((f"OK cuts={len(kept)} ", "ERR unsure ")), reply
    assert client.send("LOT 0").startswith("OK ") and other.send("LOT 0").startswith("OK ")


class Controller:
    """Sends requests of every kind, and keeps its own list of the cuts that its trial should have."""

    def __init__(self, number):
        self.client, self.name, self.pile = Client(), f"c{number}", f"p{number}"
        self.random, self.cuts = random.Random(number), []
        self.client.accepts(f"ORDER {self.name} tonnes=1/10000000/10000000 fe=61/62/63")
        self.client.accepts(f"BEGIN {self.name}")
        for _ in range(400):
            self.send(self.cut())
        assert len(self.cuts) == 400

    def cut(self):
        return f"CUT face {self.pile} {self.random.choice([1, 100])} {self.random.randint(1, 9)}.000"

    def draw(self):
        number = self.random.randint(10**6, 10**9)
        return self.random.choice([self.cut()] * 8 + [
            "UNDO", f"DROP {1 + number % 400}", f"DROP {len(self.cuts)}", f"SAVEPOINT s{number}",
            "BLEND", "REFRESH", "RANK 100 100", f"STATIONS {self.pile}", f"LAYERS {self.pile} 1",
            "PILES", "SHIPMENTS", "SHIPMENT s0", "CUTS s0", "SOURCES s0 1", "TRACE 750", "HISTORY 750",
            f"ASSAY {750 + number % 250} 1 {GRADE} {'x' * 900}", f"DEPOSIT {number} p4 1 1 1 {GRADE}",
            f"REPLACE {1000 + number % 250} {number} 5 typo", f"WITHDRAW {1000 + number % 250} typo",
        ])

    def send(self, request):
        reply = self.client.send(request)
        assert isinstance(reply, list) or reply.startswith(("OK", "ERR ")), (request, reply)
        if isinstance(reply, str) and reply.startswith("OK"):
            command, _, rest = request.partition(" ")
            if command == "CUT":
                self.cuts.append(rest)
            elif command in ("UNDO", "DROP"):
                del self.cuts[int(rest or 0) - 1]
        return reply

    def work(self):
        for _ in range(150):
            request = self.draw()
            self.send(request)
            assert cuts_of(self.client) == self.cuts, request

        if self.send("COMMIT").startswith("ERR down "):
            assert cuts_of(self.client) == self.cuts and self.client.send(f"CUTS {self.name}") == []
            self.client.accepts("ABORT")


def large_trials_outlast_any_request(client):
    """These trials are made first, so the memory runs short around them."""
    controllers = [Controller(number) for number in range(3)]
    fill(client)
    with ThreadPoolExecutor(len(controllers)) as pool:
        list(pool.map(Controller.work, controllers))


def trials_leave_room_for_replies(client):
    """Every connection that the server allows grows its trial, and then asks for long replies."""
    for number in range(1, 101):
        client.accepts(f"ASSAY 0 {number} {GRADE} {'x' * 980}")
    fill(client)
    clients = [client] + [Client() for _ in range(MEGABYTES // 32 - 1)]
    for each in clients:
        each.accepts("BEGIN c")
        for _ in range(1000):
            if not is_done(each, "CUT face p0 1 1"):
                break

    for each in clients:
        print("HISTORY 0\nLAYERS p0 1\nTRIAL\n" * 50, end="", file=each.stream, flush=True)
    for each in clients:
        for _ in range(150):
            assert isinstance(each.receive(), list)


for scene in [large_trials_outlast_any_request, a_trial_outlasts_full_memory, trials_leave_room_for_replies]:
    with Server(STET_MEMORY=f"{MEGABYTES}M"):
        owner = Client()
        owner.accepts("ORDER c tonnes=1/10000000/10000000 fe=61/62/63")
        lay(owner, range(1000))
        scene(owner)
