# Ore Stockpile Reclaim Trials

A TCP server that models stockpiles as layered cells, and lets controllers try digging sequences for
a shipment before they commit.
