// A busy owner can stop keys when another customer has filled the store. A scene has no memory
// limit.
import ./stops

fn main() { stops.check(:busy_in_full_store) }
