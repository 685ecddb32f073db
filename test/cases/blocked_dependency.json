{
  "machines": 6,
  "cutoff_attempts": 2,
  "systems": [
    {"name": "prices", "machines": 1, "startup": "5m", "cutoff": "20m", "copy_age": "1m", "cutoff_faults": ["no_answer", "still_writable"]},
    {"name": "risk", "machines": 2, "startup": "5m", "cutoff": "1m", "copy_age": "1m", "depends_on": ["prices"]},
    {"name": "desk", "machines": 2, "startup": "5m", "cutoff": "25m", "copy_age": "1m", "depends_on": ["risk"], "cutoff_faults": ["no_answer", "no_answer"]},
    {"name": "files", "machines": 2, "startup": "10m", "cutoff": "1m", "copy_age": "2h"},
    {"name": "loans", "machines": 2, "startup": "15m", "cutoff": "1m", "copy_age": "10m", "depends_on": ["files"]}
  ],
  "functions": [
    {"name": "Treasury", "needs": ["desk"], "deadline": "2h"},
    {"name": "Lending", "needs": ["loans"], "deadline": "1h"}
  ]
}
