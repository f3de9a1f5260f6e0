{
  "equipment": [
    {"name": "water heater"},
    {"name": "hand sink", "needs": ["water heater"]},
    {"name": "walk-in", "backups": ["reach-in"]},
    {"name": "reach-in"},
    {"name": "freezer"},
    {"name": "hood"},
    {"name": "grill", "needs": ["hood"]},
    {"name": "fryer", "needs": ["hood"], "backups": ["spare fryer"]},
    {"name": "spare fryer", "needs": ["hood"]}
  ],
  "stations": [
    {"name": "grill station", "needs": ["grill"]},
    {"name": "fry station", "needs": ["fryer"]},
    {"name": "salad station"}
  ],
  "ingredients": [
    {"name": "buns"},
    {"name": "patties", "stored_in": "freezer"},
    {"name": "potatoes", "stored_in": "freezer"},
    {"name": "chicken", "stored_in": "walk-in", "max_exposure": 120},
    {"name": "lettuce", "stored_in": "walk-in", "max_exposure": 240}
  ],
  "dishes": [
    {"name": "Burger", "needs": ["grill station", "buns", "patties"]},
    {"name": "Chicken sandwich", "needs": ["fry station", "buns", "chicken"]},
    {"name": "Chicken salad", "needs": ["grill station", "salad station", "chicken", "lettuce"]},
    {"name": "Side salad", "needs": ["salad station", "lettuce"]},
    {"name": "Fries", "needs": ["fry station", "potatoes"]},
    {"name": "Soda", "needs": []}
  ],
  "essential": ["hand sink"],
  "checks": [
    {"name": "free of pests", "action": "call pest control"},
    {"name": "sign is lit", "level": "advisory", "action": "change the bulb"},
    {"name": "hot water", "of": "water heater", "range": {"min": 100}, "unit": "°F",
     "action": "relight the heater"},
    {"name": "sink runs", "of": "hand sink", "action": "repair the sink"},
    {"name": "walk-in temperature", "of": "walk-in", "range": {"min": 33, "max": 41}, "unit": "°F",
     "action": "reset the compressor", "spoils_food": {"outside": {"max": 45}}},
    {"name": "reach-in temperature", "of": "reach-in", "range": {"min": 33, "max": 41}, "unit": "°F",
     "action": "reset the compressor", "spoils_food": {"outside": {"max": 45}}},
    {"name": "freezer temperature", "of": "freezer", "range": {"max": 0}, "unit": "°F",
     "action": "defrost the coil", "spoils_food": {"outside": {"max": 32}}},
    {"name": "hood draws", "of": "hood", "action": "reset the fan"},
    {"name": "grill temperature", "of": "grill", "range": {"min": 375}, "unit": "°F",
     "action": "relight the grill"},
    {"name": "fryer temperature", "of": "fryer", "range": {"min": 340, "max": 360}, "unit": "°F",
     "action": "reset the thermostat"},
    {"name": "spare fryer temperature", "of": "spare fryer", "range": {"min": 340, "max": 360},
     "unit": "°F", "action": "reset the thermostat"},
    {"name": "boards are clean", "of": "salad station", "level": "standard",
     "action": "sanitize the boards", "good_for": 180},
    {"name": "chicken is in date", "of": "chicken", "action": "throw out the batch"}
  ]
}
