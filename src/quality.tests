expect rate(1, 2_000_000) == 1 and rate(1, 2_000_001) == 0 and rate(5, 2_000_000) == 3
expect rate(Int.max_value(), Int.max_value()) == million
