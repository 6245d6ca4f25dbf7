expect [700, 37, 0, -5].map(meters_text) == ["7.00", "0.37", "0.00", "-0.05"]
