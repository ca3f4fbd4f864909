// What a search has to find, and the proof that the index misses nothing. None of this runs.
part of search

// **A search finds the member that a client would, by taking plain steps and comparing each one.**
pub spec fn Criteria.is_answer(
  self,
  database: Database,
  from: ChainPosition,
  found: RecordId?,
) -> Bool {
  database.chains.get(@index) is some(chain) and any start: RecordId? {
    chain.is_step(from, @direction, start) and found == @answer_from(database, from.owner, start)
  }
}

spec fn Criteria.answer_from(
  self,
  database: Database,
  owner: RecordId,
  start: RecordId?,
) -> RecordId? {
  chain = try database.chains.get(@index)
  spec list = chain.links.members(owner)
  @first_to_qualify(database, list, try list.find(try start))
}

spec fn Criteria.first_to_qualify(
  self,
  database: Database,
  list: [RecordId],
  at: Int,
) -> RecordId? {
  decreases max(if @direction is :forward { list.size - at } else { at + 1 }, 0)

  member = try list.get(at)
  if @qualifies(database, member) { return member }
  @first_to_qualify(database, list, if @direction is :forward { at + 1 } else { at - 1 })
}

spec fn Criteria.qualifies(self, database: Database, member: RecordId) -> Bool {
  row = database.row(member) else return false
  match @clause {
    :using => every at in @named { row.get(at) == @wanted.get(at) }
    :from => not @is_short(database, member)
  }
}

// Whether a member sorts before the wanted values, or for a backward search, after them.
spec fn Criteria.is_short(self, database: Database, member: RecordId) -> Bool {
  row = database.row(member) else return true
  match @direction {
    :forward => sorts_before(@leading, row, @wanted)
    :backward => sorts_before(@leading, @wanted, row)
  }
}

// Whether each field is one of the member's and has the right kind of value, and whether FROM has
// the first fields of the sort key.
spec fn Search.is_valid(self, database: Database, index: ChainIndex) -> Bool {
  database.chains.get(index) is some(chain)
    and database.record_types.get(chain.member_type) is some(record_type)
    and record_type.accepts(@given)
    and if @clause is :from {
      every i in 0..@given.size {
        chain.sort_fields.value.get(i) is some(field)
          and record_type.position_of(@given[i].field) == field.at
      }
    }
}

// Whether these have the fields and values that a search gives.
spec fn Criteria.stands_for(self, search: Search, database: Database, index: ChainIndex) -> Bool {
  spec given = search.given
  (@index, @direction, @clause) == (index, search.direction, search.clause)
    and database.chains.get(index) is some(chain)
    and database.record_types.get(chain.member_type) is some(record_type)
    and record_type.has_assigned(@wanted, given)
    and @named.size == given.size
    and (if @clause is :from { @leading.size == given.size })
    and every i in 0..given.size { record_type.position_of(given[i].field) == @named[i] }
}

// Whether these are criteria for a chain type of this database.
pub spec fn Criteria.fits(self, database: Database) -> Bool {
  database.chains.get(@index) is some(chain)
    and database.record_types.get(chain.member_type) is some(record_type)
    and record_type.fits(@wanted)
    and @leading.size <= chain.sort_fields.value.size
    and @leading == chain.sort_fields.value[..@leading.size]
    and every i in 0..@leading.size { @named.has(@leading[i].at) }
}

// ## Lemmas

// What a member's key says about its values.
proof fn key_tells(criteria: Criteria, database: Database, member: RecordId) {
  require criteria.fits(database) and criteria.leading.size > 0

  spec chain = database.chains[criteria.index]

  require chain.owner(member) is not none

  spec (leading, wanted) = (criteria.leading, criteria.wanted)
  claim chain.key(member) is some(key)
    and database.row(member) is some(row)
    and key.less(bound_bytes(leading, wanted, :forward)) == sorts_before(leading, row, wanted)
    and key.less(bound_bytes(leading, wanted, :backward)) == not sorts_before(leading, wanted, row)
    and are_equal_in(leading, row, wanted)
      == not (sorts_before(leading, row, wanted) or sorts_before(leading, wanted, row))

  if database.row(member) is some(row) {
    sort_key.bounds_divide_keys(chain.sort_fields.value, leading.size, row, wanted)
  }
}

proof fn others_are_passed_over(
  criteria: Criteria,
  database: Database,
  list: [RecordId],
  from: Int,
  to: Int,
) {
  spec is_forward = criteria.direction is :forward

  require if is_forward { 0 <= from <= to <= list.size } else { -1 <= to <= from < list.size }
  require every at in 0..list.size {
    if (if is_forward { from <= at < to } else { to < at <= from }) {
      not criteria.qualifies(database, list[at])
    }
  }

  claim criteria.first_to_qualify(database, list, from)
    == criteria.first_to_qualify(database, list, to)

  decreases (to - from).abs()

  if from != to {
    others_are_passed_over(
      criteria,
      database,
      list,
      if is_forward { from + 1 } else { from - 1 },
      to,
    )
  }
}

proof fn skipping_misses_nothing(
  criteria: Criteria,
  database: Database,
  owner: RecordId,
  start: RecordId,
  found: RecordId?,
) {
  require criteria.fits(database) and criteria.leading.size > 0

  spec chain = database.chains[criteria.index]
  spec bound = bound_bytes(criteria.leading, criteria.wanted, criteria.direction)

  require chain.owner(start) == owner
    and chain.is_skip(owner, start, bound, criteria.direction, found)

  claim criteria.answer_from(database, owner, found) == criteria.answer_from(database, owner, start)
  claim if found is some(member) { not criteria.is_short(database, member) }

  spec list = chain.links.members(owner)
  prove every at in 0..list.size {
    chain.has_reached(list[at], bound, criteria.direction)
        == not criteria.is_short(database, list[at])
      and if criteria.qualifies(database, list[at]) { not criteria.is_short(database, list[at]) }
  } by {
    key_tells(criteria, database, list[at])
  }

  spec end = if criteria.direction is :forward { list.size } else { -1 }
  spec to = if found is some(member) { list.find(member) else end } else { end }
  others_are_passed_over(criteria, database, list, list.find(start) else 0, to)
}

proof fn a_step_misses_nothing(
  criteria: Criteria,
  database: Database,
  owner: RecordId,
  member: RecordId,
) {
  require criteria.fits(database)

  spec chain = database.chains[criteria.index]

  require chain.owner(member) == owner
  require not criteria.qualifies(database, member) and not criteria.is_short(database, member)

  spec next = chain.links.beside(member, criteria.direction)
  claim criteria.answer_from(database, owner, next) == criteria.answer_from(database, owner, member)
  claim if next is some(id) {
    chain.owner(id) == owner and not criteria.is_short(database, id)
  }

  spec list = chain.links.members(owner)
  spec at = list.find(member) else 0
  spec further = if criteria.direction is :forward { at + 1 } else { at - 1 }
  links.neighbors_are_listed(chain.links, owner, at)
  if 0 <= further < list.size {
    links.neighbors_are_listed(chain.links, owner, further)
    prove list.find(list[further]) == further
    if criteria.leading.size > 0 {
      key_tells(criteria, database, member)
      key_tells(criteria, database, list[further])
      keys_are_in_order(chain, owner, min(at, further), max(at, further))
    }
  }
}

proof fn nothing_is_further_on(
  criteria: Criteria,
  database: Database,
  owner: RecordId,
  member: RecordId,
) {
  require criteria.fits(database) and criteria.clause is :using

  spec chain = database.chains[criteria.index]

  require chain.owner(member) == owner and not criteria.is_short(database, member)
  require database.row(member) is some(row)
    and not are_equal_in(criteria.leading, row, criteria.wanted)

  claim criteria.answer_from(database, owner, member) is none

  spec list = chain.links.members(owner)
  spec from = list.find(member) else 0
  spec is_forward = criteria.direction is :forward
  key_tells(criteria, database, member)
  prove every at in 0..list.size {
    if (if is_forward { from <= at } else { at <= from }) {
      not criteria.qualifies(database, list[at])
    }
  } by {
    links.neighbors_are_listed(chain.links, owner, at)
    key_tells(criteria, database, list[at])
    if at != from {
      keys_are_in_order(chain, owner, min(at, from), max(at, from))
    }
  }

  others_are_passed_over(criteria, database, list, from, if is_forward { list.size } else { -1 })
}
