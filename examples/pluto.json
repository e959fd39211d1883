{
  "light_time": "4h30m",
  "recorder": {"packets": 4096, "packets_per_block": 128},
  "calibrations": [
    {"name": "camera-darks", "first": 0, "last": 59},
    {"name": "infrared-flats", "first": 60, "last": 139},
    {"name": "solar-spectrum", "first": 3900, "last": 3939}
  ],
  "observations": [
    {"name": "approach-movie", "first": 200, "last": 899, "priority": 2, "calibrations": ["camera-darks"]},
    {"name": "closest-mosaic", "first": 900, "last": 1399, "priority": 9, "calibrations": ["camera-darks"]},
    {"name": "ice-map", "first": 1400, "last": 1749, "priority": 7, "calibrations": ["infrared-flats"]},
    {"name": "charon-portrait", "first": 1750, "last": 1899, "priority": 6, "calibrations": ["camera-darks"]},
    {"name": "plasma-survey", "first": 2100, "last": 3699, "priority": 5},
    {"name": "haze-occultation", "first": 3700, "last": 3899, "priority": 4, "calibrations": ["solar-spectrum"]}
  ],
  "periods": [
    {"start": "9h", "end": "12h", "capacity": 450, "commands": 4},
    {"start": "14h", "end": "17h", "capacity": 450, "commands": 4},
    {"start": "22h", "end": "26h", "capacity": 600, "commands": 4},
    {"start": "36h", "end": "40h", "capacity": 600, "commands": 6},
    {"start": "50h", "end": "52h", "capacity": 300, "commands": 6},
    {"start": "62h", "end": "63h", "capacity": 150, "commands": 6}
  ],
  "simulation": {"seed": 2015, "command_loss": 0.05, "packet_loss": 0.01, "packet_damage": 0.005}
}
