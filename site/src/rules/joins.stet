// Joins two legs into one.
