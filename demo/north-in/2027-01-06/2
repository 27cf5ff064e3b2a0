{"device": "north-in", "day": "2027-01-06", "total_events": 4, "page_size": 2, "events": [
  {"number": 3, "at": "2027-01-06T09:00:00Z", "ticket": "north-2", "action": "entry"},
  {"number": 4, "at": "2027-01-06T12:00:00Z", "ticket": "north-4", "action": "entry"}
]}
