// A change can be up to about a billion years from 1970, since a column's numbers have 56 bits.
pub const earliest_change = -(1 << 55)
pub const latest_change = (1 << 55) - 1
