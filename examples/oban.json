{
  "zones": [{"name": "UK", "offset": "+01:00"}],
  "rules": {
    "driving": {"continuous": 270, "daily": 540, "weekly": 3360, "two_weeks": 5400},
    "week_starts": {"day": "monday", "time": "00:00", "zone": "UK"},
    "breaks": {"minimum": 45},
    "daily_rest": {"minimum": 660, "finish_within": 1440},
    "weekly_rest": {"minimum": 2700, "start_within": 8640}
  },
  "start": "2027-05-04 08:00",
  "stops": [
    {"place": "London", "zone": "UK", "depart": "2027-05-04 08:00"},
    {"place": "Lancaster", "zone": "UK", "drive": 260, "allows": "break"},
    {"place": "Stirling", "zone": "UK", "drive": 200, "allows": "daily",
     "depart": "2027-05-05 09:00"},
    {"place": "Oban", "zone": "UK", "drive": 140}
  ]
}
