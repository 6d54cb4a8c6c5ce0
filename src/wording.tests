expect [0.0, 0.05, -0.00012341, 12.3456, 123456.7].map(figure)
  == ["0", "0.05000", "-0.0001234", "12.35", "123457"]
