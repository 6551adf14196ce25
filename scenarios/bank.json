{
  "hosts": ["ada", "bo", "cy"],
  "phones": [
    {"name": "px1", "model": "Pixel"},
    {"name": "px2", "model": "Pixel"},
    {"name": "px3", "model": "Pixel"},
    {"name": "ip1", "model": "iPhone"},
    {"name": "ip2", "model": "iPhone"},
    {"name": "fold", "model": "Fold"},
    {"name": "se", "model": "iPhone SE"}
  ],
  "tests": [
    {"name": "login", "needs": [["Pixel", "Fold"]]},
    {"name": "login", "needs": [["iPhone", "iPhone SE"]]},
    {"name": "balance", "needs": [["Pixel", "Fold"]], "ticks": 30},
    {"name": "balance", "needs": [["iPhone", "iPhone SE"]], "ticks": 30},
    {"name": "statement", "needs": [["Pixel"]], "ticks": 25},
    {"name": "freeze card", "needs": [["Pixel", "iPhone"]]},
    {"name": "scan cheque", "needs": [["Fold", "iPhone"]], "ticks": 35},
    {"name": "pay a friend", "needs": [["Pixel", "Fold"], ["iPhone"]], "ticks": 30},
    {"name": "approve new phone", "needs": [["Pixel"], ["Pixel"]]},
    {"name": "split screen", "needs": [["Fold"]], "submitted_at": 20},
    {"name": "unfold mid-payment", "needs": [["Fold"]], "submitted_at": 25},
    {"name": "small screen", "needs": [["iPhone SE"]], "submitted_at": 60},
    {"name": "tablet layout", "needs": [["iPad"]]}
  ],
  "faults": [
    {"kind": "bug", "test": "statement"},
    {"kind": "bug", "test": "unfold mid-payment", "model": "Fold"},
    {"kind": "broken", "phone": "px2"},
    {"kind": "unplugged", "phone": "ip1", "from": 25, "until": 70},
    {"kind": "unplugged", "phone": "se", "from": 50},
    {"kind": "crashed", "host": "bo", "from": 40, "until": 55},
    {"kind": "cut_off", "host": "cy", "from": 60, "until": 110}
  ],
  "network": {"loss": 20, "repeats": 10, "max_delay": 3}
}
