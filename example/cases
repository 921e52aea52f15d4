{"as_of": "2027-01-08T06:00:00Z", "total": 17, "next": null, "items": [
  {"id": "c1", "opened_at": "2026-11-01T09:00:00Z", "region": "North", "reason": "spam", "decisions": [{"verdict": "upheld", "at": "2026-11-02T09:00:00Z"}], "merged": null},
  {"id": "c2", "opened_at": "2026-11-01T09:00:00Z", "region": "North", "reason": "spam", "decisions": [{"verdict": "upheld", "at": "2026-11-02T09:00:00Z"}], "merged": null},
  {"id": "c3", "opened_at": "2026-11-01T09:00:00Z", "region": "North", "reason": "spam", "decisions": [{"verdict": "upheld", "at": "2026-11-02T09:00:00Z"}], "merged": null},
  {"id": "c4", "opened_at": "2026-11-01T09:00:00Z", "region": "North", "reason": "spam", "decisions": [{"verdict": "upheld", "at": "2026-11-02T09:00:00Z"}], "merged": null},
  {"id": "c5", "opened_at": "2026-11-01T09:00:00Z", "region": "North", "reason": "spam", "decisions": [{"verdict": "upheld", "at": "2026-11-02T09:00:00Z"}], "merged": null},
  {"id": "c6", "opened_at": "2026-11-01T09:00:00Z", "region": "North", "reason": "spam", "decisions": [{"verdict": "upheld", "at": "2026-11-02T09:00:00Z"}], "merged": null},
  {"id": "c7", "opened_at": "2026-11-01T09:00:00Z", "region": "South", "reason": "spam", "decisions": [{"verdict": "upheld", "at": "2026-11-02T09:00:00Z"}], "merged": null},
  {"id": "c8", "opened_at": "2026-11-01T09:00:00Z", "region": "South", "reason": "spam", "decisions": [{"verdict": "upheld", "at": "2026-11-02T09:00:00Z"}], "merged": null},
  {"id": "c9", "opened_at": "2026-11-01T09:00:00Z", "region": "South", "reason": "spam", "decisions": [{"verdict": "upheld", "at": "2026-11-02T09:00:00Z"}], "merged": null},
  {"id": "c10", "opened_at": "2026-11-01T09:00:00Z", "region": "South", "reason": "spam", "decisions": [{"verdict": "upheld", "at": "2026-11-02T09:00:00Z"}], "merged": null},
  {"id": "c11", "opened_at": "2026-11-01T09:00:00Z", "region": "South", "reason": "spam", "decisions": [{"verdict": "upheld", "at": "2026-11-02T09:00:00Z"}], "merged": null},
  {"id": "c12", "opened_at": "2026-11-01T09:00:00Z", "region": "South", "reason": "spam", "decisions": [{"verdict": "dismissed", "at": "2026-11-02T09:00:00Z"}], "merged": null},
  {"id": "c13", "opened_at": "2026-11-01T09:00:00Z", "region": "South", "reason": "spam", "decisions": [{"verdict": "dismissed", "at": "2026-11-02T09:00:00Z"}], "merged": null},
  {"id": "c14", "opened_at": "2026-11-01T09:00:00Z", "region": "South", "reason": "spam", "decisions": [{"verdict": "dismissed", "at": "2026-11-02T09:00:00Z"}], "merged": null},
  {"id": "c15", "opened_at": "2026-11-01T09:00:00Z", "region": "South", "reason": "spam", "decisions": [{"verdict": "dismissed", "at": "2026-11-02T09:00:00Z"}], "merged": null},
  {"id": "c16", "opened_at": "2026-11-01T09:00:00Z", "region": "South", "reason": "spam", "decisions": [{"verdict": "dismissed", "at": "2026-11-02T09:00:00Z"}], "merged": null},
  {"id": "c17", "opened_at": "2026-11-01T09:00:00Z", "region": "South", "reason": "spam", "decisions": [{"verdict": "upheld", "at": "2026-11-02T09:00:00Z"}], "merged": {"into": "c1", "at": "2026-11-03T09:00:00Z"}}
]}
