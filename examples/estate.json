{
  "entitlements": [
    {"id": "cad-global", "owner": "Berlin", "product": "CAD", "version": "2026",
     "downgrades": ["2024"], "territories": "worldwide",
     "metric": "device", "count": 1, "price": 900},
    {"id": "cad-europe", "owner": "Paris", "product": "CAD", "version": "2026",
     "territories": {"only": ["DE", "FR"]},
     "metric": "device", "second_device": true, "count": 2, "price": 750},
    {"id": "db-berlin", "owner": "Berlin", "product": "DB", "version": "19",
     "territories": "worldwide", "metric": "core", "count": 20, "price": 120.50}
  ],
  "installations": [
    {"id": "cad-1", "subsidiary": "Berlin", "product": "CAD", "version": "2026",
     "territory": "DE", "device": "jonas-desk", "user": "jonas"},
    {"id": "cad-2", "subsidiary": "Paris", "product": "CAD", "version": "2026",
     "territory": "FR", "device": "lea-desk", "user": "lea"},
    {"id": "cad-3", "subsidiary": "Paris", "product": "CAD", "version": "2026",
     "territory": "FR", "device": "lea-laptop", "user": "lea"},
    {"id": "cad-4", "subsidiary": "Austin", "product": "CAD", "version": "2024",
     "territory": "US", "device": "shop-floor"},
    {"id": "db-1", "subsidiary": "Berlin", "product": "DB", "version": "19",
     "territory": "DE", "device": "ledger", "cores": 8},
    {"id": "db-2", "subsidiary": "Austin", "product": "DB", "version": "19",
     "territory": "US", "device": "orders", "cores": 16}
  ]
}
