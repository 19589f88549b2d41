// Reads how large a change is said to be.
