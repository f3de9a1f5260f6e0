[
  {"type": "reading", "check": "free of pests", "value": true},
  {"type": "reading", "check": "sign is lit", "value": false},
  {"type": "reading", "check": "hot water", "value": 118},
  {"type": "reading", "check": "sink runs", "value": true},
  {"type": "reading", "check": "walk-in temperature", "value": 48.5},
  {"type": "reading", "check": "reach-in temperature", "value": 37},
  {"type": "reading", "check": "freezer temperature", "value": -4},
  {"type": "reading", "check": "hood draws", "value": true},
  {"type": "reading", "check": "grill temperature", "value": 410},
  {"type": "reading", "check": "fryer temperature", "value": 290},
  {"type": "reading", "check": "spare fryer temperature", "value": 350},
  {"type": "reading", "check": "boards are clean", "value": true},
  {"type": "reading", "check": "chicken is in date", "value": true},
  {"type": "recheck", "check": "fryer temperature", "value": 345},
  {"type": "action", "check": "walk-in temperature", "did": "reset the compressor"}
]
