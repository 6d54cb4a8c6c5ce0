expect ["5", "-1200", "5.", ".5", "-0.200", "-2,50", "2.5e-1", "2,50E+03", "1e3"].map(last_place)
  == [1.0, 1.0, 1.0, 0.1, 0.001, 0.01, 0.01, 10.0, 1_000.0]
