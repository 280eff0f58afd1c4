#!/usr/bin/env python3
"""Opens a store from before replacements, when a reason could show as nothing, and replaces a lot.

The server of that time wrote the fixture, when it was sent:
    PILE north 1
    DEPOSIT 1 north 1 1 1000 fe=60 sio2=6 al2o3=3 p=0.1, and the same for lots 2 and 3
    ASSAY 1 1 fe=62 sio2=4 al2o3=2 p=0.07 <U+00AD>
    WITHDRAW 2 ...
    ORDER cape tonnes=1/2/3 fe=61/62/63
    BEGIN cape
    CUT top north 1 2
    COMMIT EXCEPT <U+3164>
"""
import shutil
from pathlib import Path

from harness import Client, Server

shutil.unpack_archive(Path(__file__).parent / "fixtures" / "before-replacements.tar.gz")
with Server() as server:
    client = Client()
    assert client.send("DEPOSIT 1 north 1 1 1000 fe=60 sio2=6 al2o3=3 p=0.1").startswith("ERR exists ")
    client.accepts("REPLACE 1 4 100 typo")

    server.kill_and_restart()
    client = Client()
    assert client.send("HISTORY 1")[1].endswith(" reason=\u00ad")
    assert client.send("HISTORY 2")[1].endswith(" reason=...")
    assert client.send("SHIPMENT cape")[2].endswith(" reason=\u3164")
    assert client.send("LAYERS north 1") == [
        "lot=3 tonnes=998.000 fe=60.0000 sio2=6.0000 al2o3=3.0000 p=0.1000",
        "lot=4 tonnes=100.000 fe=62.0000 sio2=4.0000 al2o3=2.0000 p=0.0700",
    ]
