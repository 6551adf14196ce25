{
  "hosts": ["ada", "bo"],
  "phones": [
    {"name": "fold", "model": "Fold"},
    {"name": "pixel", "model": "Pixel"},
    {"name": "moto", "model": "Moto"}
  ],
  "tests": [
    {"name": "soak", "needs": [["Fold"], ["Pixel"], ["Moto"]], "ticks": 30},
    {"name": "login", "needs": [["Fold", "Pixel"]], "submitted_at": 10},
    {"name": "balance", "needs": [["Pixel", "Moto"]], "submitted_at": 15},
    {"name": "split screen", "needs": [["Fold"]], "submitted_at": 20}
  ]
}
