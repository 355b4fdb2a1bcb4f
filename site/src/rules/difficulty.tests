import ./helpers { spot }

expect plays_like(spot(0, 30)) == 30
expect plays_like(spot(-20, 20)) == 40

expect [19, 20, 29, 30, 44, 45].map(metres => Difficulty.of(spot(0, metres)))
  == [:simple, :regulation, :regulation, :testing, :testing, :tough]
