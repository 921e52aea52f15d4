{"as_of": "2027-01-08T06:00:00Z", "total": 2, "next": null, "items": [
  {"id": "a1", "case_id": "c17", "outcome": "reversed_to_dismissed", "decided_at": "2027-01-05T09:00:00Z"},
  {"id": "a2", "case_id": "c2", "outcome": "reversed_to_dismissed", "decided_at": "2027-01-08T05:00:00Z"}
]}
