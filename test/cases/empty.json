{
  "machines": 0,
  "systems": [],
  "functions": []
}
