// Reads what the page saved before there was a crew, which was one Drill, with its way of counting
// under a key of its own.
import json
import storage
import ./rules/crew { Crew }
import ./rules/drill { Drill }

live saved_aloud = storage.slot("counting-back.aloud", true)

pub live was_aloud = @saved_aloud.value

// The text is either today's Crew or an old Drill.
pub fn read_crew(text: Str, was_aloud: Bool) -> Crew? {
  if json.try_decode<Crew>(text) is some(found) { return found }
  crew_of_one(try json.try_decode<Drill>(text), was_aloud)
}

pub fn crew_of_one(take drill: Drill, counts_aloud: Bool) -> Crew {
  drill.set_counts_aloud(counts_aloud)
  Crew(drill)
}
