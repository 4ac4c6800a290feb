// Checks the count of moves at every position of the last place. That takes about a minute:
//
//     stet build slow/counts.stet -o tmp/counts && tmp/counts
import ../src/places
import ../test/audit

fn main() {
  last = places.all[places.all.size - 1]
  audit.check_every_position(last.name, last.room())
}
