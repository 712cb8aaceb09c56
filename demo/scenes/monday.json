{
  "captured": "2026-06-01T10:30:00Z",
  "x": 0,
  "y": 0,
  "mask": [
    "........",
    "........",
    "......##",
    "......##"
  ]
}
