// Warns of the treks that can't be read.
