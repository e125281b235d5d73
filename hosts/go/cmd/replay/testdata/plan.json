{
  "routes": [
    {
      "id": 1,
      "entries": [
        {"block": 12, "side": "forward", "need": 2},
        {"block": 25, "side": "forward", "need": 1},
        {"block": 56, "side": "forward", "need": 1},
        {"block": 23, "side": "either", "need": 1},
        {"block": 14, "side": "backward", "need": 1}
      ]
    }
  ]
}
