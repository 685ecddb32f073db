{
  "machines": 7,
  "cutoff_attempts": 1,
  "systems": [
    {"name": "ledger", "machines": 2, "startup": "25m", "cutoff": "0s", "copy_age": "5s", "warm": true},
    {"name": "dealing desk", "machines": 3, "startup": "30m", "cutoff": "10m", "copy_age": "2m", "cutoff_faults": ["no_answer"]},
    {"name": "loan book", "machines": 2, "startup": "50m", "cutoff": "5m", "copy_age": "4h", "warm": true}
  ],
  "functions": [
    {"name": "Cash", "needs": ["ledger"], "deadline": "0s"},
    {"name": "Treasury", "needs": ["dealing desk"], "deadline": "2h"},
    {"name": "Loans", "needs": ["loan book"], "deadline": "1h"}
  ],
  "aftershocks": [
    {"at": "0s", "machines_lost": 1}
  ]
}
