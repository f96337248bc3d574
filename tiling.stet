// Pairs the passages that two token sequences share, wherever they have moved.

pub module
