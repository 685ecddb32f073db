{
  "machines": 1,
  "systems": [
    {"name": "KRED\u0130", "machines": 1, "startup": "10m", "cutoff": "2m", "copy_age": "1m"}
  ],
  "functions": [
    {"name": "Lending", "needs": ["Kredi"], "deadline": "1h"}
  ]
}
