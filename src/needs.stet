// Tells the rack which maps are still wanted, so that it doesn't drop them to make room.
import ./jobs { Edition }

pub port Needs {
  lacked() readonly -> List<Edition>
}
