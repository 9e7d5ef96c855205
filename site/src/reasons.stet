// The reasons that the director has typed on Matches and hasn't given yet. They outlast their
// fields, since a new card can push one to another page.

var by_entry_id = Map<Text, Text>()

pub fn typed_for(entry_id: Str) -> Text { @by_entry_id.get(entry_id) else "" }
pub fn keep(entry_id: Str, reason: Str) { @by_entry_id[entry_id] = reason }
pub fn forget(entry_id: Str) { _ = @by_entry_id.swap_remove(entry_id) }
pub fn forget_all() { @by_entry_id.clear() }
