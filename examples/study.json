{
  "places": [
    {"name": "Morocco", "contains": [
      {"name": "Taounate", "contains": [{"name": "Galaz"}, {"name": "Ourtzagh"}]},
      {"name": "Fès"},
      {"name": "Casablanca"}
    ]},
    {"name": "France"}
  ],
  "localities": ["Galaz", "Taounate", "Fès"],
  "childhood": {"until_age": 12},
  "core": {"min_childhood_months": 120, "max_months_away": 36},
  "supplementary": {"min_childhood_months": 60}
}
