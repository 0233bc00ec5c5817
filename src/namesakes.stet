// Names may repeat, so the keeper sees an owner's address beside one that another account shares.
// A query that reads the store can't see addresses, so the page gets them here, and adds them.
import unicode
import server/backend { User }
import ./access
import ./roles { Role }
import ./state { database, State }

// Gives the address of each account that shares its name, by the account's id.
export query addresses(user: User) -> Map<Text, Text> {
  // A neighbor gets none, so they can't even tell that their own name is shared.
  claim if succeeds and user.role < Role.keeper.rank() { result.is_empty() }

  if not access.may_see_addresses(user) { return Map() }
  ids = ids_with_shared_names(database.state())
  namesakes = database.members().list().items.filter(member => ids.has(member.id))
  Map.of(namesakes, member => (member.id, member.name))
}

fn ids_with_shared_names(db: State) -> Set<Text> {
  var ids_by_name = Map<Text, List<Text>>()
  for row in db.names.all() {
    ids_by_name.get_or_insert(unicode.name_key(row.value()), []).push(row.key())
  }

  Set.of(ids_by_name.values().filter(ids => ids.size > 1).flat_map(ids => ids))
}
