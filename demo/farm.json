{
  "round": "first week of May",
  "budget": 180,
  "zones": [
    {"name": "vines", "volume": 40, "flow": 120, "priority": 3, "alarms": ["main", "east"]},
    {"name": "beans", "volume": 30, "flow": 60, "priority": 2, "alarms": ["main"]},
    {"name": "hay", "volume": 20, "flow": 120, "priority": 1, "alarms": ["main"]}
  ]
}
