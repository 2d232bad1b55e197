{
  "length_seconds": 1200,
  "groups": [
    {"name": "Centre", "seats": 60},
    {"name": "Labour", "seats": 45},
    {"name": "Greens", "seats": 15}
  ],
  "agenda": [
    {"title": "Budget", "weight": 2},
    {"title": "Fisheries", "weight": 1}
  ],
  "members": [
    {"name": "Anna Berg", "group": "Centre", "language": "sv"},
    {"name": "Tom Walsh", "group": "Centre", "language": "en"},
    {"name": "Léa Roux", "group": "Centre", "language": "fr"},
    {"name": "Marija Borg", "group": "Labour", "language": "mt"},
    {"name": "Paul Petit", "group": "Labour", "language": "fr"},
    {"name": "Nils Ek", "group": "Greens", "language": "sv"}
  ],
  "requests": [
    {"speaker": "Anna Berg", "item": "Budget", "seconds": 180},
    {"speaker": "Tom Walsh", "item": "Budget", "seconds": 180},
    {"speaker": "Léa Roux", "item": "Budget", "seconds": 120},
    {"speaker": "Marija Borg", "item": "Budget", "seconds": 150},
    {"speaker": "Paul Petit", "item": "Budget", "seconds": 120},
    {"speaker": "Nils Ek", "item": "Budget", "seconds": 60},
    {"speaker": "Tom Walsh", "item": "Fisheries", "seconds": 180},
    {"speaker": "Marija Borg", "item": "Fisheries", "seconds": 120},
    {"speaker": "Nils Ek", "item": "Fisheries", "seconds": 90}
  ],
  "rules": {
    "base_seconds": 45,
    "shortest_speech_seconds": 60,
    "interpretation": {"delay_seconds": {"en": 0, "fr": 3, "sv": 4, "mt": 6}},
    "replies": {"seconds": 30, "per_item": 1, "timing": "next"}
  }
}
