{
  "title": "Rivertown",
  "words": [
    {"meaning": "river", "form": "pata"},
    {"meaning": "bread", "form": "pada"},
    {"meaning": "night", "form": "kiti"},
    {"meaning": "song", "form": "lumos"},
    {"meaning": "boat", "form": "senat"},
    {"meaning": "friend", "form": "wiru"},
    {"meaning": "market", "form": "dokan"},
    {"meaning": "rain", "form": "hasume"},
    {"meaning": "child", "form": "nipo"},
    {"meaning": "salt", "form": "senad"},
    {"meaning": "bridge", "form": "gantel"},
    {"meaning": "lamp", "form": "bolika"}
  ],
  "neighborhoods": ["Docks", "Market", "Hill", "Orchards"],
  "contacts": [
    {"between": ["Docks", "Market"], "amount": 100},
    {"between": ["Market", "Hill"], "amount": 40},
    {"between": ["Market", "Orchards"], "amount": 10},
    {"between": ["Hill", "Orchards"], "amount": 25}
  ]
}
