// Sends the last upload of a city that isn't in map order. slow/any_order.stet does the same with
// terraces.
import ./cities

fn main() { cities.fill_gaps_last(:detached) }
