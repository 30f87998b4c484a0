{
  "width": 4000,
  "height": 3000,
  "marks": [
    {"name": "Ann", "kind": "required", "x": 900, "y": 900, "width": 600, "height": 900},
    {"name": "Bob", "kind": "required", "x": 2400, "y": 950, "width": 650, "height": 900},
    {"name": "dog", "kind": "optional", "x": 3150, "y": 1500, "width": 500, "height": 400, "weight": 5},
    {"name": "kite", "kind": "optional", "x": 200, "y": 100, "width": 300, "height": 300, "weight": 2},
    {"name": "bin", "kind": "blemish", "x": 100, "y": 2300, "width": 400, "height": 600, "weight": 3}
  ]
}
