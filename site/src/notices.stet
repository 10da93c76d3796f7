// Tells her of anything that's saved and can't be read.
