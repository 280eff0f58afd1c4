#!/usr/bin/env python3
"""Opens a store that was written before lots could be corrected, and corrects it.

The server of that time wrote the fixture, when it was sent:
    PILE north 2
    DEPOSIT 1 north 1 2 2000 fe=60 sio2=6 al2o3=3 p=0.1
    DEPOSIT 2 north 1 2 2000 fe=64 sio2=2 al2o3=1 p=0.06
    ORDER cape tonnes=950/1000/1050 fe=61.5/62/63
    BEGIN cape
    CUT face north 1 1000
    COMMIT
    DEPOSIT 3 north 1 2 9000.001 fe=58 sio2=8 al2o3=4 p=0.12
"""
import shutil
from pathlib import Path

from harness import Client, Server

DEPOSIT = "deposit fe=64.0000 sio2=2.0000 al2o3=1.0000 p=0.0600 by=ann at=2027-01-07T17:15:54.444Z"

shutil.unpack_archive(Path(__file__).parent / "fixtures" / "before-corrections.tar.gz")
with Server() as server:
    client = Client()
    assert client.send("HISTORY 2") == [DEPOSIT]
    assert client.send("SHIPMENTS") == ["cape committed"]
    client.accepts("ASSAY 2 1 fe=62 sio2=4 al2o3=2 p=0.07 lab sheet 41")
    client.accepts("WITHDRAW 3 wrong pile")
    assert client.send("WITHDRAW 1 wrong pile").startswith("ERR shipped ")

    server.kill_and_restart()
    client = Client()
    assert client.send("HISTORY 2")[:-1] == [DEPOSIT]
    assert client.send("SHIPMENTS") == ["cape committed offspec"]
    assert client.send("PILES") == [
        "north stations=2 deposited=4000.000 remaining=3000.000 reclaimed=1000.000"
    ]
    assert client.send("LAYERS north 1") == [
        "lot=2 tonnes=500.000 fe=62.0000 sio2=4.0000 al2o3=2.0000 p=0.0700",
        "lot=1 tonnes=500.000 fe=60.0000 sio2=6.0000 al2o3=3.0000 p=0.1000",
    ]
