// What each command does to the database and to a session's positions.
import ./database { Database }
import ./ids { ChainIndex, RecordId, TypeIndex }
import ./links { ChainPosition, Place }
import ./positions { Positions }
import ./protocol { Change, Linking, Query, Step, Target }
import ./refusal { Refusal }
import ./replies { Body }
import ./schema { Name }
import ./search { Search }

// The database as one session sees it, and where that session is in it.
pub type Workspace { pub readonly database: Database, pub readonly positions: Positions }
  // So a new member is never given to an owner that has been erased.
  claim @positions.has_owners_in(@database)

// The chain positions have to be in this database, unless their owners have been erased.
pub fn Workspace.new(take database: Database, take positions: Positions) -> Workspace {
  positions.drop_ownerless(database)
  Workspace { database, positions }
}

pub fn Workspace.query(edit self, query: Query) -> Body {
  claim (old self).allows_step(query, if succeeds { @positions.session } else { none })

  claim if succeeds and query is :find(_) { @positions.have_moved_from(old @positions, @database) }

  // The reply shows the record that was found.
  claim if succeeds and query is :find(_) {
    @positions.session is some(id) and identical(result, replies.record(@database, id))
  }

  match query {
    :schema => replies.schema_listing(@database)
    :get => replies.record(@database, @current())
    :find(target) => {
      id = @locate(target)
      @positions.make_current(@database, id)
      replies.record(@database, id)
    }
  }
}

// Whether `found` is right, if the query is a search, FIND NEXT or FIND PRIOR from a position. None
// is a refusal.
pub spec fn Workspace.allows_step(self, query: Query, found: RecordId?) -> Bool {
  match query {
    :find(:in_type(name, :neighbor(direction))) => {
      type_index = @database.record_types.find_where(each => each.name == name) else return true
      from = @positions.in_types.get(type_index) else return true
      @database.is_neighbor_in_type(from, direction, found)
    }
    :find(:in_chain(name, :neighbor(direction))) => {
      index = @database.chains.find_where(each => each.definition.name == name) else return true
      from = @positions.in_chains.get(index) else return true
      @database.chains[index].is_step(from, direction, found)
    }
    :find(:search(name, search)) => {
      index = @database.chains.find_where(each => each.definition.name == name) else return true
      position = @positions.in_chains.get(index) else return true
      place: Place = if search.begins_at_end { :at_owner } else { position.place }
      if search.criteria(@database, index) returns criteria {
        criteria.is_answer(@database, ChainPosition { owner: position.owner, place }, found)
      }
    }
    else => true
  }
}

pub fn Workspace.change(edit self, change: Change) -> Body {
  // **ERASE and CLEAR leave the session at the gap, in every chain type,** however many neighbors
  // go too.
  claim if succeeds and change is :erase(_, _) | :clear(_) {
    @keeps_places_of(old self) and @database.has_gaps_of(old @database)
  }

  claim if succeeds and change is :erase(_, _) { @is_on_erased_record() }
  claim if change is :clear(name) { (old self).allows_clear(name, succeeds, @database) }

  match change {
    :define_record_type(definition) => {
      @database.define_record_type(definition)
      replies.ok()
    }
    :define_chain_type(definition) => {
      @database.define_chain_type(definition)
      replies.ok()
    }
    :store(type_name, assignments) => {
      type_index = @database.type_named(type_name)
      record_type = @database.record_types[type_index]
      values = record_type.assign(record_type.blank(), assignments)
      id = @database.store(type_index, values, @positions.in_chains)
      @positions.make_current(@database, id)
      replies.stored(@database, id)
    }
    :modify(type_name, assignments) => {
      id = @current_as(type_name)
      values = @database.record_types[id.type_index].assign(@database.record(id).row, assignments)
      var later = copy @database
      later.modify(id, values)
      @advance_to(later)
      @positions.make_current(@database, id)
      replies.ok()
    }
    :erase(type_name, reach) => {
      id = @current_as(type_name)
      var later = copy @database
      count = later.erase(id, reach)
      @advance_to(later)
      replies.erased(count)
    }
    :clear(type_name) => {
      type_index = @database.type_named(type_name)
      var later = copy @database
      count = later.clear(type_index)
      @advance_to(later)
      replies.erased(count)
    }
    :link(linking, type_name, chain_name) => {
      @link(linking, @database.type_named(type_name), @database.chain_named(chain_name))
      replies.ok()
    }
  }
}

// Whether CLEAR should be accepted, and if it is, whether it should leave `after`.
pub spec fn Workspace.allows_clear(self, name: Name, is_accepted: Bool, after: Database) -> Bool {
  type_index =
    @database.record_types.find_where(each => each.name == name) else return not is_accepted
  is_accepted == not @database.has_mandatory_owner_in(type_index)
    and if is_accepted { after.is_cleared_from(@database, type_index) }
}

pub spec fn Workspace.is_on_erased_record(self) -> Bool {
  @positions.session is some(id) and not @database.exists(id)
}

// Whether the positions are where they should be, after some of the records of `before` were
// erased.
pub spec fn Workspace.keeps_places_of(self, before: Workspace) -> Bool {
  spec chains = @database.chains
  @positions.session == before.positions.session
    and identical(@positions.in_types, before.positions.in_types)
    and chains.size == before.database.chains.size
    and every i in 0..chains.size {
      if before.positions.in_chains.get(i) is some(was) and @database.exists(was.owner) {
        @positions.in_chains.get(i) is some(now)
          and chains[i].keeps_place(before.database.chains[i], was, now)
      } else {
        not @positions.in_chains.has(i)
      }
    }
}

// This acts on the current record of a type and not of the session, so that a client can find the
// member first and its new owner afterward.
fn Workspace.link(edit self, linking: Linking, type_index: TypeIndex, index: ChainIndex) {
  if type_index != @database.chains[index].member_type { fail Refusal.wrong_type }
  id = @current_of_type(type_index)
  var later = copy @database
  match linking {
    :connect => later.connect(index, @position_in_chain(index), id)
    :disconnect => later.disconnect(index, id)
    :reconnect => later.reconnect(index, @position_in_chain(index), id)
  }

  @advance_to(later)
  @positions.make_current(@database, id)
}

// Moves on to a later version of the database.
fn Workspace.advance_to(edit self, take later: Database) {
  @positions.carry(@database, later)
  @database = later
}

fn Workspace.record_at(self, position: RecordId?) -> RecordId {
  id = position else fail Refusal.no_position
  if not @database.has(id) { fail Refusal.erased }
  id
}

pub fn Workspace.current(self) -> RecordId { @record_at(@positions.session) }

// The session's current record, for a command that names the type that it expects that to have.
pub fn Workspace.current_as(self, type_name: Name) -> RecordId {
  type_index = @database.type_named(type_name)
  id = @current()
  if id.type_index != type_index { fail Refusal.wrong_type }
  id
}

pub fn Workspace.current_of_type(self, type_index: TypeIndex) -> RecordId {
  @record_at(@positions.in_types.get(type_index))
}

fn Workspace.position_in_chain(self, index: ChainIndex) -> ChainPosition {
  @positions.in_chains.get(index) else fail Refusal.no_position
}

fn Workspace.locate(self, target: Target) -> RecordId {
  match target {
    :current => @current()
    :by_id(type_name, number) => {
      id = RecordId { type_index: @database.type_named(type_name), number }
      if not @database.has(id) { fail Refusal.not_found }
      id
    }
    :by_key(type_name, value) => @database.find_by_key(@database.type_named(type_name), value)
    :in_type(type_name, step) => @step_in_type(@database.type_named(type_name), step)
    :in_chain(chain_name, step) => @step_in_chain(@database.chain_named(chain_name), step)
    :search(chain_name, search) => @search_chain(@database.chain_named(chain_name), search)
    :owner(chain_name) => @position_in_chain(@database.chain_named(chain_name)).owner
  }
}

fn Workspace.step_in_type(self, type_index: TypeIndex, step: Step) -> RecordId {
  position = @positions.in_types.get(type_index)
  match step {
    :current => @record_at(position)
    :end(direction) => @database.end_of_type(type_index, direction) else fail Refusal.end
    :neighbor(direction) => {
      from = position else fail Refusal.no_position
      @database.neighbor_in_type(from, direction) else fail Refusal.end
    }
  }
}

fn Workspace.step_in_chain(self, index: ChainIndex, step: Step) -> RecordId {
  position = @position_in_chain(index)
  chain = @database.chains[index]
  match step {
    :current => match position.place {
      :at_owner => position.owner
      :on(member) => member
      :gap(_) => fail Refusal.erased
    }
    :end(direction) =>
      chain.step(ChainPosition { ..position, place: :at_owner }, direction) else fail Refusal.end
    :neighbor(direction) => chain.step(position, direction) else fail Refusal.end
  }
}

fn Workspace.search_chain(self, index: ChainIndex, search: Search) -> RecordId {
  criteria = search.criteria(@database, index)
  from = search.start(@position_in_chain(index))
  criteria.find(@database, from) else fail Refusal.not_found
}
