#!/usr/bin/env python3
# No name is slow to lay out, even if it's full of characters that take no room.
import os, subprocess

for piece in ["\u200b", "\u200b ", "\u200d", "\u200d ", "\u0301", "\x01", "W", "W "]:
    name = piece * 300_000 + "W" * 200
    with open("missed.csv", "w", encoding="utf-8") as file:
        file.write(f"route,cost,causes\n{name},1,{name}\n")
    with open("pickups.csv", "w", encoding="utf-8") as file:
        file.write(f"route,pickups\n{name},5\nR2,5\n")
    command = [os.environ["PROGRAM"], "missed.csv", "-p", "pickups.csv"]
    for options in [[], ["--event", "route"]]:
        subprocess.run(command + options, stdout=subprocess.DEVNULL, check=True, timeout=20)
