// For this long after a booking ends, the server still lists it and asks for its minutes.
pub const listed_after_end = 24h * 14
