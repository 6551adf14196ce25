{
  "hosts": ["ada"],
  "phones": [{"name": "px1", "model": "Pixel"}, {"name": "px2", "model": "Pixel"}],
  "tests": [
    {"name": "login", "needs": [["Pixel"]]},
    {"name": "balance", "needs": [["Pixel"]], "submitted_at": 60}
  ],
  "faults": [{"kind": "broken", "phone": "px1", "pattern": "FP"}],
  "probation": {"strikes": 2, "rounds": 4}
}
