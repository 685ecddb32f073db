{
  "machines": 9,
  "systems": [
    {"name": "ledger", "machines": 1, "startup": "1m", "cutoff": "1m", "copy_age": "0s"},
    {"name": "keys", "machines": 1, "startup": "1m", "cutoff": "1m", "copy_age": "0s", "depends_on": ["sign-in"]},
    {"name": "sign-in", "machines": 1, "startup": "1m", "cutoff": "1m", "copy_age": "0s", "depends_on": ["network"]},
    {"name": "network", "machines": 1, "startup": "1m", "cutoff": "1m", "copy_age": "0s", "depends_on": ["Keys"]}
  ],
  "functions": [
    {"name": "Cash", "needs": ["ledger"], "deadline": "1h"}
  ]
}
