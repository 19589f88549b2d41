// Finds the words of a typed claim that played no part in its reading.
