{
  "captured": "2026-06-02T10:30:00Z",
  "x": 0,
  "y": 0,
  "mask": [
    "#.......",
    "........",
    "........",
    "-......."
  ]
}
