// Who may see and do what. An export that takes `Staff` is for coordinators, who see everything.
// Every other export gets its rows from these functions, and doesn't test the user itself.
import ./roles { Role }

pub fn is_coordinator(rank: Int) -> Bool { rank >= Role.coordinator.rank() }
