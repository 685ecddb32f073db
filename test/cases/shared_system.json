{
  "machines": 6,
  "systems": [
    {"name": "ledger", "machines": 3, "startup": "20m", "cutoff": "10m", "copy_age": "5s", "cutoff_faults": ["still_writable", "no_answer"]},
    {"name": "cards", "machines": 1, "startup": "5m", "cutoff": "2m", "copy_age": "30s"},
    {"name": "loans", "machines": 2, "startup": "10m", "cutoff": "3m", "copy_age": "4h"}
  ],
  "functions": [
    {"name": "Cash", "needs": ["ledger", "cards"], "deadline": "30m"},
    {"name": "Lending", "needs": ["ledger", "loans"], "deadline": "2h"}
  ],
  "aftershocks": [
    {"at": "25m", "machines_lost": 1}
  ]
}
