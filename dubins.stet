// Shortest routes for something that only moves forward and has a minimum turning radius.

pub module
