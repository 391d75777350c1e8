{
  "date": "2027-02-01",
  "entitlements": [
    {"id": "cad", "owner": "Berlin", "product": "CAD", "version": "2026",
     "downgrades": ["2024"], "territories": "worldwide", "metric": "device",
     "count": 3, "price": 900, "lock_days": 90}
  ],
  "installations": [
    {"id": "cad-1", "subsidiary": "Berlin", "product": "CAD", "version": "2026",
     "territory": "DE", "device": "studio"},
    {"id": "cad-3", "subsidiary": "Austin", "product": "CAD", "version": "2026",
     "territory": "US", "device": "mill"},
    {"id": "cad-4", "subsidiary": "Austin", "product": "CAD", "version": "2026",
     "territory": "US", "device": "press"}
  ]
}
