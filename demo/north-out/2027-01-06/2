{"device": "north-out", "day": "2027-01-06", "total_events": 3, "page_size": 2, "events": [
  {"number": 3, "at": "2027-01-06T18:10:00Z", "ticket": "north-3", "action": "exit"}
]}
