{"device": "north-out", "day": "2027-01-06", "total_events": 3, "page_size": 2, "events": [
  {"number": 1, "at": "2027-01-06T09:06:00Z", "ticket": "north-2", "action": "exit"},
  {"number": 2, "at": "2027-01-06T11:00:00Z", "ticket": "north-1", "action": "exit"}
]}
