{
  "machines": 9,
  "systems": [
    {"name": "web portal", "machines": 3, "startup": "35m", "cutoff": "3m", "copy_age": "15m", "warm": false},
    {"name": "ledger", "machines": 6, "startup": "25m", "cutoff": "4m", "copy_age": "5s", "warm": true}
  ],
  "functions": [
    {"name": "Cash", "needs": ["ledger"], "deadline": "10m"},
    {"name": "Online banking", "needs": ["ledger", "web portal"], "deadline": "1h"}
  ]
}
