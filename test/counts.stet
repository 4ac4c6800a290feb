// Checks the count of moves at every position of every place but the last, which is in slow/.
import ../src/places
import ./audit

fn main() {
  for place in places.all[..places.all.size - 1] {
    audit.check_every_position(place.name, place.room())
  }
}
