// Finds the best-paid jobs within a range of weekly hours.

pub module
