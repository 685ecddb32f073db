{
  "machines": 5,
  "systems": [
    {"name": "keys", "machines": 1, "startup": "10m", "cutoff": "10m", "copy_age": "0s"},
    {"name": "network", "machines": 1, "startup": "10m", "cutoff": "1m", "copy_age": "0s"},
    {"name": "proxy", "machines": 1, "startup": "0s", "cutoff": "1m", "copy_age": "0s", "depends_on": ["network", "keys"]},
    {"name": "switch", "machines": 1, "startup": "5m", "cutoff": "30m", "copy_age": "1m", "depends_on": ["proxy"]},
    {"name": "tills", "machines": 1, "startup": "5m", "cutoff": "1m", "copy_age": "2m", "depends_on": ["switch"]}
  ],
  "functions": [
    {"name": "Remote access", "needs": ["proxy"], "deadline": "5m"},
    {"name": "Branches", "needs": ["tills"], "deadline": "30m"},
    {"name": "Phones", "needs": ["proxy", "network"], "deadline": "5m"}
  ]
}
