// Proves that no answer depends on another deputy's ambition. Nothing calls this.
import ./ambitions { Ambition }
import ./commands { Query }
import ./names { Name }
import ./state { State }
import ./views

// The owner may be on duty or away, and their ambition may be true or not.
pub fn ambition_changes_no_answer(
  edit state: State,
  viewer: Name,
  query: Query,
  owner: Name,
  other: Ambition,
) -> Bool fails nothing {
  claim result

  if viewer == owner { return true }
  before = views.answer(state, viewer, query)
  state.edit_deputy(owner, deputy => deputy.set_ambition(other))
  before == views.answer(state, viewer, query)
}
