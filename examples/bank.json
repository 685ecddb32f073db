{
  "machines": 24,
  "cutoff_attempts": 3,
  "systems": [
    {"name": "ledger", "machines": 6, "startup": "25m", "cutoff": "4m", "copy_age": "5s"},
    {"name": "identity", "machines": 2, "startup": "10m", "cutoff": "2m", "copy_age": "5m"},
    {"name": "card switch", "machines": 3, "startup": "15m", "cutoff": "12m", "copy_age": "30s",
     "cutoff_faults": ["no_answer", "still_writable"]},
    {"name": "payment gateway", "machines": 4, "startup": "40m", "cutoff": "5m", "copy_age": "1m"},
    {"name": "dealing desk", "machines": 5, "startup": "30m", "cutoff": "15m", "copy_age": "2m",
     "cutoff_faults": ["no_answer", "no_answer", "no_answer"]},
    {"name": "web portal", "machines": 5, "startup": "35m", "cutoff": "3m", "copy_age": "15m"},
    {"name": "loan book", "machines": 3, "startup": "50m", "cutoff": "5m", "copy_age": "4h"},
    {"name": "warehouse", "machines": 10, "startup": "3h", "cutoff": "5m", "copy_age": "24h"}
  ],
  "functions": [
    {"name": "Cash and cards", "needs": ["ledger", "card switch"], "deadline": "1h"},
    {"name": "Interbank payments", "needs": ["ledger", "identity", "payment gateway"], "deadline": "2h"},
    {"name": "Treasury", "needs": ["identity", "dealing desk"], "deadline": "2h"},
    {"name": "Online banking", "needs": ["ledger", "identity", "web portal"], "deadline": "1h"},
    {"name": "Loan servicing", "needs": ["ledger", "loan book"], "deadline": "8h"},
    {"name": "Management reports", "needs": ["identity", "warehouse"], "deadline": "48h"}
  ],
  "aftershocks": [
    {"at": "2h", "machines_lost": 3}
  ]
}
