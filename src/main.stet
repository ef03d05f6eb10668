// A book of bond positions that accrues interest daily.

fn main() {}
