{
  "rates": {
    "grace_minutes": 10,
    "period_minutes": 60,
    "period_cents": 150,
    "rider_discount_cents": 300,
    "daily_cap_cents": 800,
    "reentry_cents": 100
  },
  "devices": [
    {"name": "north-in", "kind": "entry_gate", "lots": ["north"], "url": "http://127.0.0.1:8000/north-in"},
    {"name": "north-out", "kind": "exit_gate", "lots": ["north"], "url": "http://127.0.0.1:8000/north-out"},
    {"name": "north-pay", "kind": "pay_station", "lots": ["north"], "url": "http://127.0.0.1:8000/north-pay"},
    {"name": "bus", "kind": "validator", "lots": ["north"], "url": "http://127.0.0.1:8000/bus"}
  ]
}
