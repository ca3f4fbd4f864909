// Shows a session's positions, and how they've moved. Moves are found by comparing the positions
// before and after, so no command has to report its own.
import ./commands { Workspace }
import ./database { Database }
import ./ids { RecordId }
import ./links { ChainPosition }
import ./replies { Body, id_text }

// Each position that's set, under a label such as "CHAIN ORDERS".
pub type Listing = Map<Text, Text>

// The reply to POSITIONS.
pub fn positions(workspace: Workspace) -> Body {
  var lines = ""
  for label, position in listing(workspace) { lines.add("AT {label} {position}\n") }
  :text(lines + "OK\n")
}

// A line that begins with `cause` for each position that differs.
pub fn moves(cause: Str, from: Listing, after: Workspace) -> Text {
  to = listing(after)
  var lines = ""
  for label in changed_labels(from, to) {
    lines.add("{cause} {label} {from.get(label) else "NONE"} -> {to.get(label) else "NONE"}\n")
  }

  lines
}

fn changed_labels(from: Listing, to: Listing) -> List<Text> {
  // The trace has every position that reads differently, and no other.
  claim every label: Text { result.has(label) == (from.get(label) != to.get(label)) }

  set_or_moved = to.keys().filter(label => from.get(label) != to.get(label))
  set_or_moved + from.keys().filter(label => not to.has(label))
}

pub fn listing(workspace: Workspace) -> Listing {
  database = workspace.database
  var all = Listing()
  if workspace.positions.session is some(id) { all["SESSION"] = record_text(database, id) }
  for index, record_type in database.record_types {
    id = workspace.positions.in_types.get(index) else continue
    all["RECORD {record_type.name}"] = record_text(database, id)
  }

  for index, chain in database.chains {
    position = workspace.positions.in_chains.get(index) else continue
    all["CHAIN {chain.definition.name}"] = chain_text(database, position)
  }

  all
}

fn record_text(database: Database, id: RecordId) -> Text {
  if database.has(id) { id_text(database, id) } else { "{id_text(database, id)}/ERASED" }
}

fn chain_text(database: Database, position: ChainPosition) -> Text {
  var text = id_text(database, position.owner)
  if position.place.anchor() is some(member) { text.add("/{id_text(database, member)}") }
  if position.place is :gap(_) { text.add("/GAP") }
  text
}
