{
  "cemetery": "Elm Hill Cemetery",
  "plots": [
    {"number": "A-12", "location": "North lawn, row 3"},
    {"number": "A-13", "location": "North lawn, row 3"},
    {"number": "B-7", "location": "Beside the chapel"},
    {"number": "C-1"}
  ],
  "people": [
    {"name": "Mary Smith (née O'Brien)", "born": "1903-05", "died": "1991-11-20",
     "interment": {"plot": "A-12", "date": "1991-11-25"}},
    {"name": "John Smith", "born": "1901-07-14", "died": "1980-03-02",
     "interment": {"plot": "A-12", "date": "1980-03-06"}, "deeds": ["A-12", "A-13"]},
    {"name": "John Albert Smith", "born": "1930", "died": "1944",
     "interment": {"plot": "A-13"}},
    {"name": "Zoë Müller", "dead": true, "deeds": ["C-1"]},
    {"name": "John Smith", "born": "1958-01-09", "deeds": ["A-13"]},
    {"name": "Priya Raman", "born": "1971", "deeds": ["B-7"]}
  ]
}
