{
  "machines": 4,
  "systems": [
    {"name": "s0", "machines": 1, "startup": "1m", "cutoff": "1s", "copy_age": "1m", "cutoff_faults": ["no_answer", "no_answer", "no_answer"], "depends_on": []},
    {"name": "s1", "machines": 1, "startup": "1m", "cutoff": "2s", "copy_age": "1m", "cutoff_faults": ["no_answer", "no_answer", "no_answer"], "depends_on": ["s0"]},
    {"name": "s2", "machines": 1, "startup": "1m", "cutoff": "3s", "copy_age": "1m", "cutoff_faults": ["no_answer", "no_answer", "no_answer"], "depends_on": ["s1"]},
    {"name": "s3", "machines": 1, "startup": "1m", "cutoff": "4s", "copy_age": "1m", "cutoff_faults": ["no_answer", "no_answer", "no_answer"], "depends_on": ["s2"]}
  ],
  "functions": [
    {"name": "f0", "needs": ["s0"], "deadline": "7d"},
    {"name": "f1", "needs": ["s1"], "deadline": "7d"},
    {"name": "f2", "needs": ["s2"], "deadline": "7d"},
    {"name": "f3", "needs": ["s3"], "deadline": "7d"}
  ]
}
