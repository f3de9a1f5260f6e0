[
  {"at": "05:00", "type": "reading", "check": "free of pests", "value": true},
  {"at": "05:00", "type": "reading", "check": "sign is lit", "value": true},
  {"at": "05:00", "type": "reading", "check": "hot water", "value": 118},
  {"at": "05:00", "type": "reading", "check": "sink runs", "value": true},
  {"at": "05:00", "type": "reading", "check": "walk-in temperature", "value": 38},
  {"at": "05:00", "type": "reading", "check": "reach-in temperature", "value": 37},
  {"at": "05:00", "type": "reading", "check": "freezer temperature", "value": -4},
  {"at": "05:00", "type": "reading", "check": "hood draws", "value": true},
  {"at": "05:00", "type": "reading", "check": "grill temperature", "value": 410},
  {"at": "05:00", "type": "reading", "check": "fryer temperature", "value": 350},
  {"at": "05:00", "type": "reading", "check": "spare fryer temperature", "value": 350},
  {"at": "05:00", "type": "reading", "check": "boards are clean", "value": true},
  {"at": "05:00", "type": "reading", "check": "chicken is in date", "value": true},
  {"at": "06:00", "type": "reading", "check": "walk-in temperature", "value": 44}
]
