{
  "machines": 7,
  "systems": [
    {"name": "portal", "machines": 3, "startup": "30m", "cutoff": "2m", "copy_age": "1m", "depends_on": ["database"]},
    {"name": "database", "machines": 4, "startup": "20m", "cutoff": "6m", "copy_age": "15m", "warm": true}
  ],
  "functions": [
    {"name": "Online banking", "needs": ["portal"], "deadline": "30m"}
  ]
}
