{
  "beam": {"position": [0, 20, 0], "direction": [1, 0, 0], "up": [0, 0, 1], "right": [0, -1, 0],
           "diameter": 8},
  "mirrors": [
    {"position": [200, 0, 0], "azimuth": 180, "elevation": 0, "diameter": 54,
     "radius_of_curvature": 400, "hole_diameter": 18},
    {"position": [50, 0, 0], "azimuth": 0, "elevation": 0, "diameter": 16,
     "radius_of_curvature": -100}
  ],
  "exit_length": 250
}
