#!/usr/bin/env python3
"""Tries the built server at its size limits: many rivals, full stations and the largest trial.
What they leave on record has to survive a kill.

PILES is how many piles to fill to their limits.
"""
import os
import time
from concurrent.futures import ThreadPoolExecutor

from harness import Client, Server, promptly

PILES = int(os.environ.get("PILES", "1"))
STATIONS, LAYERS, CUTS = 100, 250, 1000


def fifty_rivals_share_ore_for_ten():
    owner = Client()
    owner.accepts("PILE small 1")
    owner.accepts("DEPOSIT 0 small 1 1 1000 fe=62 sio2=4 al2o3=2 p=0.1")
    rivals = [Client() for _ in range(50)]
    for number, rival in enumerate(rivals):
        rival.accepts(f"ORDER s{number} tonnes=100/100/100 fe=61/62/63")
        rival.accepts(f"BEGIN s{number}")
        rival.accepts("CUT top small 1 100")

    with ThreadPoolExecutor(len(rivals)) as pool:
        replies = list(pool.map(lambda rival: rival.send("COMMIT"), rivals))
    assert sum(reply.startswith("OK") for reply in replies) == 10, replies
    assert sum(reply.startswith("ERR stale") for reply in replies) == 40, replies


def others_are_served_during_a_burst(busy):
    other, burst = Client(), 300
    began = time.monotonic()
    print("BLEND\n" * burst, end="", file=busy.stream, flush=True)
    time.sleep(0.05)
    asked = time.monotonic()
    assert other.timed("LOT 0").startswith("OK")
    waited = time.monotonic() - asked
    for _ in range(burst):
        assert busy.stream.readline().startswith("OK")
    assert waited < (time.monotonic() - began) / 2


def the_largest_trial_commits():
    """Every cut goes through every layer of a full station."""
    client = Client()
    piles = min(PILES, 99)  # The rivals' pile is the hundredth.
    for pile in range(piles):
        client.accepts(f"PILE p{pile} {STATIONS}")
        for layer in range(LAYERS):
            lot = 1 + pile * LAYERS + layer
            grade = f"fe={100 - layer / 1000:.3f} sio2=0 al2o3=0 p=0"
            client.accepts(f"DEPOSIT {lot} p{pile} 1 {STATIONS} 10000000 {grade}")

    # The lowest lot but one lies at a hundred full stations.
    assert promptly(client, "REPLACE 2 99999 10000000 typo") == "OK"
    assert client.send(f"LAYERS p0 {STATIONS}")[-2].startswith("lot=99999 tonnes=100000.000 ")

    client.accepts("ORDER big tonnes=1/10000000/10000000 fe=0/0/0.001 sio2=0/1/2 al2o3=0/1/2 p=0/1/2")
    client.accepts("BEGIN big")
    assert len(client.timed("RANK 10000000 100")) == 100

    # A station holds ten of these cuts.
    cuts = [f"CUT face p{cut % piles} {1 + cut // piles // 10} 2500000" for cut in range(CUTS)]
    for cut in cuts:
        client.accepts(cut)

    # The first cut helps to open the next station's face. Nothing needs the last but one.
    assert promptly(client, "DROP 1").startswith(f"ERR buried cut {10 * piles + 1} ")
    assert promptly(client, "DROP 999").startswith("OK cuts=999 tonnes=2497500000.000 fe=99.8755 ")
    client.accepts(cuts[998])

    others_are_served_during_a_burst(client)
    assert len(client.timed("STATIONS p0")) == STATIONS
    assert len(client.timed("TRIAL")) == CUTS
    assert client.timed("REFRESH").startswith("OK dropped=0 cuts=1000 tonnes=2500000000.000 fe=99.8755 ")
    assert client.timed("COMMIT").startswith("ERR limits")
    assert client.timed("COMMIT EXCEPT it is a test").startswith("OK cuts=1000 ")
    assert len(client.timed("CUTS big")) == CUTS
    assert len(client.timed("SOURCES big 1000")) == LAYERS


def the_largest_shipment_is_restated():
    client = Client()
    assert client.timed("ASSAY 1 1 fe=0 sio2=100 al2o3=0 p=0 lab") == "OK"
    assert client.timed("SHIPMENT big")[-1].startswith("restated tonnes=2500000000.000 fe=99.")
    assert len(client.timed("TRACE 1")) == 1
    assert client.timed("WITHDRAW 1 typo").startswith("ERR shipped ")


def records():
    client = Client()
    return [client.timed(request) for request in ["PILES", "SHIPMENTS", "SHIPMENT big", "CUTS big"]]


with Server() as server:
    fifty_rivals_share_ore_for_ten()
    the_largest_trial_commits()
    the_largest_shipment_is_restated()
    before = records()
    server.kill_and_restart()
    assert records() == before
    server.shut_down()
