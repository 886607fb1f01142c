#!/bin/sh
# Checks and draws a thousand mirrors among a thousand obstacles, each time in under ten seconds.
set -eu

python3 - <<'PY'
import json, math, os, subprocess, time, xml.sax

beam = {"position": [0, 0, 0], "direction": [1, 0, 0], "up": [0, 0, 1], "right": [0, -1, 0],
        "diameter": 4}

def run(mirrors, obstacles, exit_code, lines):
    layout = json.dumps({"beam": beam, "mirrors": mirrors, "obstacles": obstacles})
    start = time.monotonic()
    ran = subprocess.run([os.environ["PROGRAM"], "--svg", "out.svg"], input=layout.encode(),
                         stdout=subprocess.PIPE)
    seconds = time.monotonic() - start
    print(f"{seconds:.2f} s")
    assert seconds < 10 and ran.returncode == exit_code, (seconds, ran.returncode)
    printed = ran.stdout.decode().splitlines()
    assert all(line in printed for line in lines), printed[-5:]
    xml.sax.parse("out.svg", xml.sax.ContentHandler())
    assert open("out.svg", "rb").read().count(b"class='obstacle'") == 3000

# The beam climbs a stair, along x, y and z in turn, with a box 20 mm from the middle of each leg.
steps = [(100, 0, 0), (0, 100, 0), (0, 0, 100)]
position, stair, boxes = [0, 0, 0], [], []
for index in range(1000):
    before, after = steps[index % 3], steps[(index + 1) % 3]
    beside = [p + b / 2 - a / 5 for p, b, a in zip(position, before, after)]
    boxes.append({"min": beside, "max": beside})
    position = [p + b for p, b in zip(position, before)]
    x, y, z = (a - b for a, b in zip(after, before))
    stair.append({
        "position": position,
        "azimuth": math.degrees(math.atan2(y, x)),
        "elevation": math.degrees(math.atan2(z, math.hypot(x, y))),
    })

run(stair, boxes, 0, ["Leg 1000: gap 18.000 mm to obstacle 1000", "Clearance:    clear"])

# The beam goes back and forth between curved mirrors, through every rod or just past it. Each rod
# is thicker than the last, so the search can skip few of them.
cavity = [{"position": [100 - 110 * (index % 2), 0, 0], "azimuth": 180 * (1 - index % 2),
           "elevation": 0, "radius_of_curvature": 170} for index in range(1000)]
def rods(y):
    return [{"from": [31, y, -9], "to": [47, y, 9], "diameter": 1.005 + index / 200}
            for index in range(1000)]

run(cavity, rods(10), 0, ["Leg 1: gap 5.000 mm to obstacle 1000", "Clearance:    clear"])
run(cavity, rods(0), 4, ["Leg 1: gap -2.000 mm to obstacle 1, blocked", "Clearance:    fails"])

# Each mirror is a ring that's a little wider and further out than the last, so the legs skim the
# holes of many others.
corners = [((100 + index / 10) * (-1) ** index, 20 * (index % 2)) for index in range(1001)]
rings, heading = [], (1, 0)
for index, (here, after) in enumerate(zip(corners, corners[1:])):
    leaving = [(a - h) / math.dist(here, after) for a, h in zip(after, here)]
    azimuth = math.atan2(leaving[1] - heading[1], leaving[0] - heading[0])
    heading, aside = leaving, 10 + index / 50
    rings.append({
        "position": [here[0] + aside * math.sin(azimuth), here[1] - aside * math.cos(azimuth), 0],
        "azimuth": math.degrees(azimuth), "elevation": 0,
        "diameter": 2 * aside + 10, "hole_diameter": 2 * aside - 5,
    })

run(rings, boxes, 4, ["Rim 1000: beam 4.000 mm wide, margin 0.500 mm", "Clearance:    fails"])
PY
