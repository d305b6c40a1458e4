{
  "families": [
    {"name": "atlas", "weight": 3, "models": [
      {"name": "ATLAS", "feed": "http://127.0.0.1:8099/ATLAS"},
      {"name": "ATLAS-ENS", "feed": "http://127.0.0.1:8099/ATLAS-ENS"},
      {"name": "ATLAS-HR", "feed": "http://127.0.0.1:8099/ATLAS-HR"}
    ]},
    {"name": "boreas", "weight": 3, "models": [
      {"name": "BOREAS", "feed": "http://127.0.0.1:8099/BOREAS"}
    ]},
    {"name": "cirrus", "weight": 2, "models": [
      {"name": "CIRRUS", "feed": "http://127.0.0.1:8099/CIRRUS"}
    ]},
    {"name": "drift", "weight": 1, "models": [
      {"name": "DRIFT", "feed": "http://127.0.0.1:8099/DRIFT"}
    ]},
    {"name": "eddy", "weight": 1, "models": [
      {"name": "EDDY", "feed": "http://127.0.0.1:8099/EDDY"}
    ]}
  ],
  "rules": {"poll_seconds": 1}
}
