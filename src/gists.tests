// What the tests of how a line is read share.
import ./cast { Character }
import ./court { Court }
import ./reading { Reading, read_line }

// As the curtain rises, a title may crown anyone.
const opening_court = Court { heirs: copy Character.all[..] }

// What the line is read as, or none if it's refused, once there's a crime.
pub fn reading_of(line: Str, court: Court = opening_court) -> Reading? {
  read_line(line, court, has_crime: true) catch _ { none }
}
