{"event": "spoke", "speaker": "Anna Berg", "seconds": 200}
{"event": "granted_reply", "speaker": "Paul Petit"}
{"event": "yielded", "group": "Greens", "seconds": 40, "to": "Labour"}
