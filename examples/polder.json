{
  "name": "Polder",
  "model": {
    "levels": [-2.0, -1.5, -1.0],
    "basins": [
      {"id": "east", "area": 30000, "target_level": -1.5, "storage": [0, 900.2, 15000]},
      {"id": "north", "area": 10000.5, "target_level": -1.5, "storage": [0, 500.1, 4000]},
      {"id": "river", "area": 5000, "target_level": -0.4, "storage": [2000, 4500, 7000]},
      {"id": "south", "area": 20000.25, "target_level": -1.5, "storage": [100, 700.2, 9000]},
      {"id": "town", "area": 8000, "target_level": -1.5, "storage": [0, 200, 1000]}
    ],
    "links": [
      {"id": "culvert", "kind": "channel", "from": "east", "to": "town"},
      {"id": "dike", "kind": "barrier", "from": "south", "to": "town", "protected": true},
      {"id": "ditch", "kind": "channel", "from": "north", "to": "south"},
      {"id": "inlet", "kind": "pump", "from": "river", "to": "north", "capacity": 0.25},
      {"id": "mill", "kind": "pump", "from": "south", "to": "river", "capacity": 1.75},
      {"id": "weir", "kind": "barrier", "from": "south", "to": "east", "protected": false}
    ],
    "gauges": [
      {"id": "bridge", "basin": "north"},
      {"id": "church", "basin": "town"}
    ],
    "scenarios": [{"id": "storm", "step_minutes": 60, "steps": 2}],
    "rainfall": [
      {"scenario": "storm", "basin": "north", "area": 10000.5, "depths": [12.5, 3]},
      {"scenario": "storm", "basin": "south", "area": 20000.25, "depths": [8, 0.4]},
      {"scenario": "storm", "basin": "town", "area": 8000, "depths": [5, 5]}
    ]
  }
}
