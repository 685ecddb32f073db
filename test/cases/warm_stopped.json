{
  "machines": 6,
  "cutoff_attempts": 1,
  "systems": [
    {"name": "dealing desk", "machines": 4, "startup": "1h", "cutoff": "45m", "copy_age": "2m", "cutoff_faults": ["no_answer"]},
    {"name": "loan book", "machines": 2, "startup": "50m", "cutoff": "5m", "copy_age": "4h", "warm": true}
  ],
  "functions": [
    {"name": "Treasury", "needs": ["dealing desk"], "deadline": "2h"},
    {"name": "Loans", "needs": ["loan book"], "deadline": "1h"}
  ],
  "aftershocks": [
    {"at": "20m", "machines_lost": 2}
  ]
}
