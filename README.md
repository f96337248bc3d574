# tiling
Pairs the passages that two token sequences share, wherever they have moved, by greedy string tiling.
