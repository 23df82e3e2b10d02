[
  {
    "id": "amara",
    "roles": [
      {"name": "Day program", "grade": "Support Worker", "starts": "2025-01-06"},
      {"name": "Respite", "grade": "Support Worker", "starts": "2025-03-03"}
    ],
    "shifts": [
      {"id": "a1", "role": "Day program", "date": "2025-01-06", "minutes": 456},
      {"id": "a2", "role": "Day program", "date": "2025-03-10", "minutes": 456},
      {"id": "a3", "role": "Respite", "date": "2025-04-12", "minutes": 600},
      {"id": "a4", "role": "Respite", "date": "2025-08-16", "minutes": 600}
    ],
    "unpaid_leave": [{"from": "2025-05-01", "to": "2025-05-28"}],
    "roster": [{"role": "Day program", "from": "2025-01-06", "every": 14, "minutes": 120}]
  },
  {
    "id": "ben",
    "roles": [
      {"name": "Group home", "grade": "Support Worker", "starts": "2025-02-03",
       "prior_service": {"months": 8, "minutes": 2400},
       "promotions": [{"grade": "Team Leader", "date": "2025-05-05"}]}
    ],
    "shifts": [
      {"id": "b1", "role": "Group home", "date": "2025-03-15", "minutes": 480, "grade": "Team Leader"},
      {"id": "b2", "role": "Group home", "date": "2025-05-05", "minutes": 450}
    ],
    "qualifications": [{"name": "Certificate IV", "earned": "2023-11-20"}],
    "roster": [{"role": "Group home", "from": "2025-09-06", "every": 28, "minutes": 240}]
  }
]
