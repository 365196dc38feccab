[
  {"id": "amina", "born": "1961", "interviewed": "2026-05", "languages": ["Darija", "Tamazight"],
   "first_home": "Galaz",
   "moves": [{"to": "Casablanca", "when": "1983"}, {"to": "Galaz", "when": "1984"}]},

  {"id": "youssef", "born": "1975-04", "interviewed": "2026-05", "languages": ["Darija"],
   "first_home": "Fès",
   "moves": [{"to": "France", "when": "about 1998"}, {"to": "Fès", "when": "2001-09"}]},

  {"id": "fatima", "born": "1950s", "interviewed": "2026-06", "languages": ["Darija"],
   "first_home": "Galaz",
   "moves": [{"to": "Ourtzagh", "when": "age 7..9"}]},

  {"id": "driss", "born": "1990-11", "interviewed": "2026-06",
   "first_home": "Casablanca",
   "moves": [{"to": "Fès", "when": "age 10"}]}
]
