import ./choice { Choice }
import ./plan { joined_plan }

fn holds(condition: Str) -> Bool {
  row = Choice { origin: (1, 1), costs: [], cells: (["1", "Utö", "10"], ["1", "", ""]) }
  joined_plan("*", "id = harbor where {condition} skyline of fee min").conditions[0].holds(row)
}

test holds {
  "fee > 9"         => true
  "fee > 10"        => false
  "fee >= 10.0"     => true
  "fee <= 10"       => true
  "10 < fee"        => false
  "harbor < fee"    => true
  "h.name = 'Utö'"  => true
  "h.name != 'Utö'" => false
  "h.name = 'Utö '" => false
  "h.name = 'utö'"  => false
  "depth != 1"      => false
  "depth = depth"   => false
  "m.name != 'x'"   => false
  "'x' != m.name"   => false
}
