#!/usr/bin/env python3
"""Times corrections and looking back on a year's records: 5,000 lots, and 1,000 shipments of 50 cuts.

LAYERS is how many layers each cut goes through, up to 250. ASSAYS is how many assays each of the
first pile's lots has, up to 99.
"""
import os

from harness import Client, Server, promptly

LAYERS = int(os.environ.get("LAYERS", "50"))
ASSAYS = int(os.environ.get("ASSAYS", "10"))
PILES, LOTS_PER_PILE, SHIPMENTS, CUTS = 20, 250, 1000, 50
GRADE, POORER = "fe=62 sio2=4 al2o3=2 p=0.1", "fe=60 sio2=4 al2o3=2 p=0.1"
SPARE = PILES * LOTS_PER_PILE - 1


def fill(client):
    """Each shipment takes some of every lot that's stacked at the near end of its pile."""
    for pile in range(PILES):
        length = 100 if pile == PILES - 1 else 2
        client.accepts(f"PILE p{pile} {length}")
        for layer in range(LOTS_PER_PILE):
            lot = pile * LOTS_PER_PILE + layer
            first = 1 if layer < LAYERS and lot != SPARE else 2
            client.accepts(f"DEPOSIT {lot} p{pile} {first} {length} 1000000 {GRADE}")

    # The first tenth all come from one pile, so its lots' traces fill a page.
    for number in range(SHIPMENTS):
        pile = 0 if number < 100 else 1 + number % (PILES - 1)
        client.accepts(f"ORDER s{number:03} tonnes=1/500/500 fe=61.999/62/63")
        client.accepts(f"BEGIN s{number:03}")
        for _ in range(CUTS):
            client.accepts(f"CUT face p{pile} 1 10")
        client.accepts("COMMIT")


def correct(client):
    for lot in range(LOTS_PER_PILE):
        for number in range(1, ASSAYS + 1):
            client.accepts(f"ASSAY {lot} {number} {GRADE} {'x' * 980}")
    assert promptly(client, f"ASSAY 0 {ASSAYS + 1} {POORER} umpire") == "OK"

    # The spare lot lies at 99 full stations.
    assert promptly(client, f"ASSAY {SPARE} 1 {POORER} lab") == "OK"
    assert promptly(client, "WITHDRAW 0 typo").startswith("ERR shipped ")
    assert promptly(client, f"WITHDRAW {SPARE} typo") == "OK"


def look_back(client):
    assert promptly(client, "SHIPMENTS") == [f"s{n:03} committed offspec" for n in range(100)]
    assert promptly(client, "SHIPMENTS s899") == [f"s{n} committed" for n in range(900, 1000)]
    assert promptly(client, "SHIPMENT s000")[-1].startswith("restated tonnes=500.000 fe=61.9")
    assert len(promptly(client, "HISTORY 0")) == ASSAYS + 2
    assert promptly(client, f"LOT {SPARE}").endswith(" withdrawn")
    assert len(promptly(client, "TRACE 0")) == 100
    assert promptly(client, "TRACE 0 s099") == []
    assert promptly(client, f"TRACE {SPARE}") == []


with Server() as server:
    client = Client()
    fill(client)
    correct(client)
    look_back(client)
    server.kill_and_restart()
    look_back(Client())
