#!/usr/bin/env python3
"""Opens the data that earlier versions of the server wrote, corrects it, and opens it again."""
import shutil
from pathlib import Path

from harness import Client, Server


def lots_can_be_corrected(server):
    """This data is from before lots could be corrected. Its server was sent:
        PILE north 2
        DEPOSIT 1 north 1 2 2000 fe=60 sio2=6 al2o3=3 p=0.1
        DEPOSIT 2 north 1 2 2000 fe=64 sio2=2 al2o3=1 p=0.06
        ORDER cape tonnes=950/1000/1050 fe=61.5/62/63
        BEGIN cape
        CUT face north 1 1000
        COMMIT
        DEPOSIT 3 north 1 2 9000.001 fe=58 sio2=8 al2o3=4 p=0.12
    """
    deposit = "deposit fe=64.0000 sio2=2.0000 al2o3=1.0000 p=0.0600 by=ann at=2027-01-07T17:15:54.444Z"
    client = Client()
    assert client.send("HISTORY 2") == [deposit]
    assert client.send("SHIPMENTS") == ["cape committed"]
    client.accepts("ASSAY 2 1 fe=62 sio2=4 al2o3=2 p=0.07 lab sheet 41")
    client.accepts("WITHDRAW 3 wrong pile")
    assert client.send("WITHDRAW 1 wrong pile").startswith("ERR shipped ")

    server.kill_and_restart()
    client = Client()
    assert client.send("HISTORY 2")[:-1] == [deposit]
    assert client.send("SHIPMENTS") == ["cape committed offspec"]
    assert client.send("PILES") == [
        "north stations=2 deposited=4000.000 remaining=3000.000 reclaimed=1000.000"
    ]
    assert client.send("LAYERS north 1") == [
        "lot=2 tonnes=500.000 fe=62.0000 sio2=4.0000 al2o3=2.0000 p=0.0700",
        "lot=1 tonnes=500.000 fe=60.0000 sio2=6.0000 al2o3=3.0000 p=0.1000",
    ]


def blank_reasons_are_kept(server):
    """This data is from before replacements, when a reason could show as nothing. Its server was sent:
        PILE north 1
        DEPOSIT 1 north 1 1 1000 fe=60 sio2=6 al2o3=3 p=0.1, and the same for lots 2 and 3
        ASSAY 1 1 fe=62 sio2=4 al2o3=2 p=0.07 <U+00AD>
        WITHDRAW 2 ...
        ORDER cape tonnes=1/2/3 fe=61/62/63
        BEGIN cape
        CUT top north 1 2
        COMMIT EXCEPT <U+3164>
    """
    client = Client()
    assert client.send("DEPOSIT 1 north 1 1 1000 fe=60 sio2=6 al2o3=3 p=0.1").startswith("ERR exists ")
    assay = "ASSAY 1 1 fe=62 sio2=4 al2o3=2 p=0.07"
    assert client.send(f"{assay} \u00ad").startswith("ERR bad ")
    assert client.send(f"{assay} lab").startswith("ERR conflict ")
    assert len(client.send("HISTORY 1")) == 2
    client.accepts("REPLACE 1 4 100 typo")

    server.kill_and_restart()
    client = Client()
    assert client.send("HISTORY 1")[1].endswith(" reason=\u00ad")
    assert client.send("HISTORY 2")[1].endswith(" reason=...")
    assert client.send("SHIPMENT cape")[2].endswith(" reason=\u3164")
    assert client.send("LAYERS north 1") == [
        "lot=3 tonnes=998.000 fe=60.0000 sio2=6.0000 al2o3=3.0000 p=0.1000",
        "lot=4 tonnes=100.000 fe=62.0000 sio2=4.0000 al2o3=2.0000 p=0.0700",
    ]


for fixture, check in [
    ("before-corrections.tar.gz", lots_can_be_corrected),
    ("before-replacements.tar.gz", blank_reasons_are_kept),
]:
    shutil.unpack_archive(Path(__file__).parent / "fixtures" / fixture)
    with Server() as server:
        check(server)
