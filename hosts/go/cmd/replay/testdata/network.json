{
  "intersections": [
    {"id": 1, "latitude": 44.95, "longitude": -93.25},
    {"id": 2, "latitude": 44.95, "longitude": -93.248094},
    {"id": 3, "latitude": 44.95, "longitude": -93.246188},
    {"id": 4, "latitude": 44.951349, "longitude": -93.25},
    {"id": 5, "latitude": 44.951349, "longitude": -93.248094},
    {"id": 6, "latitude": 44.951349, "longitude": -93.246188}
  ],
  "blocks": [
    {"id": 12, "from": 1, "to": 2},
    {"id": 23, "from": 2, "to": 3},
    {"id": 45, "from": 4, "to": 5},
    {"id": 56, "from": 5, "to": 6},
    {"id": 14, "from": 1, "to": 4},
    {"id": 25, "from": 2, "to": 5, "oneWay": true},
    {"id": 36, "from": 3, "to": 6}
  ]
}
