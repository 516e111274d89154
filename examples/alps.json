{
  "zones": [
    {"name": "UK", "offset": "+00:00", "changes": [{"at": "2027-03-28 01:00Z", "offset": "+01:00"}]},
    {"name": "CET", "offset": "+01:00", "changes": [{"at": "2027-03-28 01:00Z", "offset": "+02:00"}]}
  ],
  "rules": {
    "driving": {"continuous": 270, "daily": 540, "weekly": 3360, "two_weeks": 5400},
    "week_starts": {"day": "monday", "time": "00:00", "zone": "UK"},
    "breaks": {"minimum": 45, "split": [15, 30]},
    "daily_rest": {"minimum": 660, "finish_within": 1440, "split": [180, 540]},
    "weekly_rest": {
      "minimum": 2700,
      "start_within": 8640,
      "shorten": {"to": 1440, "repay_by": {"weeks_after": 3}}
    },
    "repayment_after": 540
  },
  "history": {
    "zone": "UK",
    "from": "2027-03-23 08:00",
    "periods": [
      {"activity": "drive", "until": "2027-03-23 12:00"},
      {"activity": "rest", "until": "2027-03-24 08:00"},
      {"activity": "drive", "until": "2027-03-24 12:30"},
      {"activity": "rest", "until": "2027-03-25 08:00"},
      {"activity": "work", "until": "2027-03-25 14:00"},
      {"activity": "rest", "until": "2027-03-26 09:00"},
      {"activity": "drive", "until": "2027-03-26 12:00"},
      {"activity": "rest", "until": "2027-03-27 06:00"}
    ],
    "debts": [{"minutes": 120, "due": "2027-03-29 00:00"}]
  },
  "start": "2027-03-27 06:00",
  "stops": [
    {"place": "London", "zone": "UK", "work_before_leaving": 30, "depart": "2027-03-27 07:00"},
    {"drive": 100, "place": "Folkestone", "zone": "UK", "allows": "break", "depart": "2027-03-27 09:00"},
    {"drive": 35, "place": "Calais", "zone": "CET"},
    {"drive": 110, "place": "Saint-Quentin", "zone": "CET", "allows": "break"},
    {"drive": 140, "place": "Troyes", "zone": "CET", "allows": "daily"},
    {"drive": 120, "place": "Dijon", "zone": "CET", "allows": "daily", "work_on_arrival": 20,
     "depart": "2027-03-28 08:00"},
    {"drive": 150, "place": "Bourg-en-Bresse", "zone": "CET", "allows": "break"},
    {"drive": 150, "place": "Chamonix", "zone": "CET", "allows": "weekly", "work_on_arrival": 15,
     "depart": "2027-03-30 07:00"},
    {"drive": 200, "place": "Milan", "zone": "CET", "work_on_arrival": 20}
  ]
}
