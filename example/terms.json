{
  "exclusion_days": 30,
  "partners": {
    "acme": {
      "dispute_days": 45,
      "prices": { "2026-01-01": 40.00 }
    },
    "bolt": {
      "dispute_days": 20,
      "prices": { "2026-01-01": 25.00, "2026-01-10": 27.50 },
      "caps": { "2026-01": 1, "2026-02": 10 }
    }
  }
}
