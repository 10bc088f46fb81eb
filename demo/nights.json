{
  "round": "spring",
  "budget": 180,
  "hours": {"from": "22:00", "to": "06:00", "time_zone": "Europe/Madrid"},
  "zones": [
    {"name": "lettuce", "volume": 3600, "flow": 60, "priority": 5, "alarms": ["main"],
      "start": "04:30"},
    {"name": "vines", "volume": 36000, "flow": 120, "priority": 3, "alarms": ["main", "east"],
      "days": ["mon", "sat"]},
    {"name": "hay", "volume": 18000, "flow": 120, "priority": 1, "alarms": ["main"],
      "days": ["mon", "wed", "sat"]}
  ]
}
