{
  "beam": {"position": [0, 0, 0], "direction": [1, 0, 0], "up": [0, 0, 1], "right": [0, -1, 0]},
  "mirrors": [
    {"position": [160, 0, 0], "azimuth": 163.61, "elevation": 42.52, "diameter": 50},
    {"position": [160, 40, 130], "azimuth": 27.37, "elevation": -49.03, "diameter": 50, "radius_of_curvature": 1500},
    {"position": [280, 150, 130], "azimuth": -128.68, "elevation": -48.56, "diameter": 50},
    {"position": [300, 150, 30], "azimuth": 26.89, "elevation": 50.06, "diameter": 50, "radius_of_curvature": 400}
  ]
}
