{
  "machines": 6,
  "cutoff_attempts": 2,
  "systems": [
    {"name": "Night batch", "machines": 1, "startup": "10m", "cutoff": "3h", "copy_age": "1m", "cutoff_faults": ["still_writable", "no_answer"]},
    {"name": "ledger", "machines": 3, "startup": "10m", "cutoff": "2m", "copy_age": "1m", "cutoff_faults": ["still_writable"]},
    {"name": "dealing desk", "machines": 2, "startup": "10m", "cutoff": "15m", "copy_age": "1m", "cutoff_faults": ["no_answer", "no_answer"]}
  ],
  "functions": [
    {"name": "Cash", "needs": ["ledger"], "deadline": "1h"},
    {"name": "Treasury", "needs": ["Dealing Desk"], "deadline": "2h"}
  ]
}
