{
  "beam": {"position": [0, 0, 0], "direction": [1, 0, 0], "up": [0, 0, 1], "right": [0, -1, 0],
           "diameter": 10},
  "mirrors": [
    {"position": [150, 0, 0], "azimuth": 180, "elevation": 45, "diameter": 50},
    {"position": [150, 0, 120], "azimuth": 90, "elevation": -45, "diameter": 50}
  ],
  "obstacles": [
    {"min": [40, -30, 20], "max": [120, 30, 80]},
    {"from": [170, 80, 0], "to": [170, 80, 200], "diameter": 12}
  ]
}
