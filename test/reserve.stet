// Keys can be stopped when the shop's own changes have used up a full store's reserve.
import ./stops

fn main() { stops.check(:no_reserve) }
