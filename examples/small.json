{
  "machines": 8,
  "systems": [
    {"name": "ledger", "machines": 3, "startup": "25m", "cutoff": "10m", "copy_age": "5s",
     "warm": true, "cutoff_faults": ["no_answer"]},
    {"name": "cards", "machines": 1, "startup": "15m", "cutoff": "2m", "copy_age": "30s",
     "depends_on": ["ledger"]},
    {"name": "gateway", "machines": 2, "startup": "40m", "cutoff": "5m", "copy_age": "1m"},
    {"name": "loan book", "machines": 2, "startup": "50m", "cutoff": "5m", "copy_age": "4h"}
  ],
  "functions": [
    {"name": "Cash", "needs": ["cards"], "deadline": "30m"},
    {"name": "Payments", "needs": ["ledger", "gateway"], "deadline": "1h"},
    {"name": "Lending", "needs": ["ledger", "loan book"], "deadline": "8h"}
  ],
  "aftershocks": [{"at": "2h", "machines_lost": 1}]
}
