# Puzzle Tile Workshop

An HTTP service where designers define tile behavior as small rewrite rules, and every stored
level's solution is replayed whenever those rules change.
