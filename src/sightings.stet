// The tablets whose folders this run has seen or made. If one of those is missing, it has left.

pub type Seen { tablets: Set<Text> = Set() }

pub shared port Sightings = Seen { note, has }

default Sightings = Seen {}

pub fn Seen.note(edit self, tablet: Str) { @tablets.add(tablet) }

pub fn Seen.has(self, tablet: Str) -> Bool { @tablets.has(tablet) }
