{
  "machines": 9,
  "systems": [
    {"name": "database", "machines": 3, "startup": "10m", "cutoff": "1m", "copy_age": "1m"},
    {"name": "gateway", "machines": 2, "startup": "10m", "cutoff": "1m", "copy_age": "10s", "depends_on": ["database"]},
    {"name": "store", "machines": 3, "startup": "20m", "cutoff": "1m", "copy_age": "6h"},
    {"name": "reports", "machines": 1, "startup": "5m", "cutoff": "1m", "copy_age": "1h", "depends_on": ["store"]}
  ],
  "functions": [
    {"name": "Payments", "needs": ["gateway"], "deadline": "20m"},
    {"name": "Reporting", "needs": ["database", "reports"], "deadline": "4h"}
  ],
  "aftershocks": [
    {"at": "1h", "machines_lost": 2}
  ]
}
