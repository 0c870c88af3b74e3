{
  "quantity": 30,
  "sheet_price": 650,
  "stages": [
    {"name": "cut", "rate": 80, "sheets": 2},
    {"name": "rivet", "rate": 220},
    {"name": "paint", "rate": 100}
  ],
  "members": [
    {"name": "Achieng", "capacity": 12, "advance": 2000, "sheets_issued": 32, "sheets_held": 16},
    {"name": "Kamau", "capacity": 13, "advance": 1500, "sheets_issued": 16, "sheets_held": 8},
    {"name": "Otieno", "capacity": 0, "advance": 2500, "sheets_issued": 24, "sheets_held": 9}
  ],
  "batches": [
    {"holder": "Achieng", "count": 5, "done_by": ["Achieng", "Achieng", "Achieng"]},
    {"holder": "Achieng", "count": 3, "done_by": ["Achieng"]},
    {"holder": "Achieng", "count": 8, "done_by": []},
    {"holder": "Kamau", "count": 4, "done_by": ["Kamau", "Kamau"]},
    {"holder": "Kamau", "count": 8, "done_by": []},
    {"holder": "Otieno", "count": 3, "done_by": ["Otieno", "Otieno"]},
    {"holder": "Otieno", "count": 4, "done_by": ["Otieno"]},
    {"holder": "Otieno", "count": 5, "done_by": []}
  ]
}
