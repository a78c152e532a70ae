// Keys can be stopped after a day's 100,000 repeatable changes, which are too many for a scene.
import ./stops

fn main() { stops.check(:days_quota) }
