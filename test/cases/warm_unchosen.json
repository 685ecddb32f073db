{
  "machines": 5,
  "cutoff_attempts": 1,
  "systems": [
    {"name": "dealing desk", "machines": 5, "startup": "30m", "cutoff": "20m", "copy_age": "2m", "cutoff_faults": ["no_answer"]},
    {"name": "web portal", "machines": 4, "startup": "35m", "cutoff": "3m", "copy_age": "15m", "warm": true}
  ],
  "functions": [
    {"name": "Treasury", "needs": ["dealing desk"], "deadline": "2h"},
    {"name": "Online banking", "needs": ["web portal"], "deadline": "30m"}
  ]
}
