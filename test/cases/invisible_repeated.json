{
  "machines": 2,
  "systems": [
    {"name": "ledger\u200b", "machines": 1, "startup": "10m", "cutoff": "2m", "copy_age": "1m", "cutoff_faults": ["still_writable", "still_writable", "still_writable"]},
    {"name": "ledger", "machines": 1, "startup": "10m", "cutoff": "2m", "copy_age": "1m"}
  ],
  "functions": [
    {"name": "Cash", "needs": ["ledger"], "deadline": "1h"}
  ]
}
