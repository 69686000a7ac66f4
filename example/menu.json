{
  "spare_seconds": 600,
  "stations": {
    "grill": { "cooks": 1 },
    "fryer": { "cooks": 1 },
    "larder": { "cooks": 2 }
  },
  "components": {
    "steak": {
      "station": "grill",
      "seconds": 480,
      "options": [["rare", "medium", "well-done"], ["no-salt"]]
    },
    "patty": { "station": "grill", "seconds": 300, "options": [["cheese"], ["no-salt"]] },
    "fries": { "station": "fryer", "seconds": 180, "options": [["no-salt"]] },
    "bun": { "station": "larder", "seconds": 30, "options": [["gluten-free"]] },
    "salad": { "station": "larder", "seconds": 120, "options": [["no-nuts"]] }
  },
  "dishes": {
    "steak-frites": ["steak", "fries"],
    "steak-salad": ["steak", "salad"],
    "burger": ["patty", "bun", "fries"],
    "fries": ["fries"],
    "salad": ["salad"]
  }
}
