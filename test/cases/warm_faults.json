{
  "machines": 8,
  "cutoff_attempts": 2,
  "systems": [
    {"name": "card switch", "machines": 3, "startup": "40m", "cutoff": "6m", "copy_age": "30s", "warm": true, "cutoff_faults": ["still_writable"]},
    {"name": "dealing desk", "machines": 5, "startup": "30m", "cutoff": "15m", "copy_age": "2m", "warm": true, "cutoff_faults": ["no_answer", "no_answer"]}
  ],
  "functions": [
    {"name": "Cards", "needs": ["card switch"], "deadline": "10m"},
    {"name": "Treasury", "needs": ["dealing desk"], "deadline": "2h"}
  ]
}
