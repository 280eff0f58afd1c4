#!/usr/bin/env python3
"""Fills a small server's memory, and checks that every request is still answered.

SHIPMENTS is how many shipments help to fill it. With none, deposits do it all, which is slower.
"""
import os
from itertools import count

from harness import Client, start

SHIPMENTS = int(os.environ.get("SHIPMENTS", "330"))
GRADE = "fe=62 sio2=4 al2o3=2 p=0.1"
CUTS = [f"top p{pile} {station}" for pile in range(3) for station in range(1, 101)]


def is_done(client, request):
    """Returns whether a request got its usual reply. It may only be refused for lack of memory."""
    reply = client.send(request)
    if isinstance(reply, list) or reply.startswith("OK"):
        return True
    assert reply.startswith("ERR down "), (request, reply)
    return False


def lay(client, lots):
    for lot in lots:
        pile = f"p{lot // 250}"
        if lot % 250 == 0 and not is_done(client, f"PILE {pile} 100"):
            return
        if not is_done(client, f"DEPOSIT {lot} {pile} 1 100 10000 {GRADE}"):
            return


def ship(client, number):
    """Each shipment's record takes about 250 KB."""
    requests = [f"ORDER s{number} tonnes=0.001/20/20 fe=61/62/63", f"BEGIN s{number}"]
    requests += ["CUT face p3 1 1"] * 20 + ["COMMIT"]
    return all(is_done(client, request) for request in requests)


def fill(client):
    lay(client, range(1000))
    for number in range(SHIPMENTS):
        assert ship(client, number)
    lay(client, count(1000))


def cuts_of(client):
    return [" ".join(line.split()[1:4]) for line in client.send("TRIAL")]


def a_trial_outlasts_full_memory():
    client = Client()
    client.accepts("ORDER c tonnes=1/10000000/10000000 fe=61/62/63")
    fill(client)
    client.accepts("BEGIN c")
    kept = [cut for cut in CUTS if is_done(client, f"CUT {cut} 24999")]
    print(f"{len(kept)} cuts were accepted")
    is_done(client, "RANK 100 1")
    if is_done(client, "DROP 1"):
        del kept[0]
    is_done(client, "BLEND")
    assert kept and cuts_of(client) == kept

    reply = client.send("COMMIT")
    other = Client()
    is_done(other, "SHIPMENTS")
    if reply.startswith("ERR down "):
        assert cuts_of(client) == kept and other.send("CUTS c") == []
    else:
        assert reply.startswith((f"OK cuts={len(kept)} ", "ERR unsure ")), reply
    assert client.send("LOT 0").startswith("OK ") and other.send("LOT 0").startswith("OK ")


server = start(STET_MEMORY="128M")
try:
    a_trial_outlasts_full_memory()
finally:
    server.kill()
