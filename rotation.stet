// An aircraft rotation board, which carries delays forward through turnarounds and crew
// connections, and compares trial swaps with the live plan.
