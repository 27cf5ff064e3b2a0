{"device": "north-pay", "day": "2027-01-06", "total_events": 3, "page_size": 3, "events": [
  {"number": 1, "at": "2027-01-06T10:55:00Z", "ticket": "north-1", "action": "payment", "cents": 150},
  {"number": 2, "at": "2027-01-06T13:55:00Z", "ticket": "north-4", "action": "payment", "cents": 300},
  {"number": 3, "at": "2027-01-06T18:05:00Z", "ticket": "north-3", "action": "payment", "cents": 800}
]}
