{
  "shops": {
    "high-street": { "space": 400 },
    "riverside": { "space": 250 },
    "station-road": { "space": 120 }
  },
  "categories": {
    "books": { "size": 1 },
    "clothes": { "size": 2 },
    "toys": { "size": 3 },
    "furniture": { "size": 30, "shelf_days": 56 },
    "jewellery": { "size": 1, "appraise": true }
  },
  "cage_size": 60,
  "cage_wait_minutes": 240,
  "chances": 3,
  "recent_days": 28,
  "auction_from": 50.00,
  "shelf_days": 28
}
