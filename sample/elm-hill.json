{
  "cemetery": "Elm Hill Cemetery",
  "plots": [
    {"number": "A-12", "location": "North lawn, row 3"},
    {"number": "A-13", "location": "North lawn, row 3"},
    {"number": "B-7", "location": "Beside the chapel"},
    {"number": "C-1"}
  ]
}
