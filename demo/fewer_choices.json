{
  "table": {"rows": ["Program"], "columns": "Year", "years": "Year", "unit": "thousands"},
  "always": [{"sum": "amount"}],
  "choices": {
    "Which date?": {
      "award date": [{"date": "award_date"}],
      "payment date": [{"date": "payment_date"}]
    },
    "Which year?": {
      "calendar": [],
      "fiscal": [{"fiscal_year": {"starts": 4, "named_by": "start"}}]
    },
    "Do small grants count?": {
      "yes": [],
      "no": [{"leave_out": {"column": "amount", "below": 5000}}]
    }
  }
}
