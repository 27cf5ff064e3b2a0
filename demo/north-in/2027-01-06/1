{"device": "north-in", "day": "2027-01-06", "total_events": 4, "page_size": 2, "events": [
  {"number": 1, "at": "2027-01-06T06:05:00Z", "ticket": "north-3", "action": "entry"},
  {"number": 2, "at": "2027-01-06T08:00:00Z", "ticket": "north-1", "action": "entry"}
]}
