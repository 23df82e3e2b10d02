{
  "carry_over": true,
  "roles_share_hours": true,
  "higher_duties": "both_grades",
  "unpaid_leave": {"pauses_after": 14},
  "promotion_increase": 0.50,
  "grades": [
    {"name": "Support Worker", "starting_rate": 33.40, "raises": [
      {"rate": 34.45, "months": 6, "hours": 30},
      {"rate": 35.50, "months": 6, "hours": 30, "qualification": "Certificate IV"}
    ]},
    {"name": "Team Leader", "starting_rate": 34.80, "raises": [
      {"rate": 37.35, "months": 6, "hours": 30},
      {"rate": 38.40, "months": 6, "hours": 30}
    ]}
  ]
}
