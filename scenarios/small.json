{
  "hosts": ["ada"],
  "phones": [
    {"name": "px1", "model": "Pixel"},
    {"name": "px2", "model": "Pixel"},
    {"name": "fold", "model": "Fold"}
  ],
  "tests": [
    {"name": "login", "needs": [["Pixel"]]},
    {"name": "split screen", "needs": [["Fold"]]},
    {"name": "tablet layout", "needs": [["iPad"]]}
  ],
  "faults": [
    {"kind": "broken", "phone": "px1"},
    {"kind": "bug", "test": "split screen"}
  ]
}
