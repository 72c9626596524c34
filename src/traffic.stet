// How much a run has downloaded, and how much it has put on tablets.

pub type Totals {
  downloaded: Int = 0,
  delivered: Int? = none,  // An empty map counts as a delivery too.
}

pub shared port Traffic = Totals { note_chunk, note_delivery, summary }

pub fn Totals.new() -> Totals { Totals {} }

// A chunk has arrived whole, whether or not it can be saved.
pub fn Totals.note_chunk(edit self, length: Size) { @downloaded += length }

pub fn Totals.note_delivery(edit self, size: Size) { @delivered = (@delivered else 0) + size }

// Returns none if no map was put on a tablet.
pub fn Totals.summary(self) -> LogLine? {
  delivered = try @delivered
  "downloaded {@downloaded} bytes, delivered {delivered} bytes"
}
