// Which fields a chain type is sorted on, and the proofs that its chains are in their order.
part of database

// Whether these are the fields that an order names, each with its direction.
spec fn are_named(fields: [KeyField], order: Order, record_type: RecordType) -> Bool {
  :sorted(named, _) = order else return fields.size == 0
  fields.size == named.size and every i in 0..fields.size {
    record_type.fields.get(fields[i].at)?.name == named[i].name
      and fields[i].sorting == named[i].sorting
  }
}

fn key_fields(order: Order, record_type: RecordType) -> List<KeyField> {
  claim if succeeds { are_named(result, order, record_type) }

  :sorted(named, _) = order else return []
  named.map(field => KeyField { at: record_type.field_named(field.name), sorting: field.sorting })
}

// **A sorted chain is in the order of the whole keys that its members have now.**
pub proof fn sorted_chains_are_in_order(
  database: Database,
  index: ChainIndex,
  owner: RecordId,
  i: Size,
  j: Size,
) {
  require index < database.chains.size

  spec chain = database.chains[index]
  spec list = chain.links.members(owner)

  require i < j < list.size

  claim are_named(
    chain.sort_fields.value,
    chain.definition.order,
    database.record_types[chain.member_type],
  )

  claim database.records.at(list[i]) is some(first)
    and database.records.at(list[j]) is some(second)
    and not sorts_before(chain.sort_fields.value, second, first)

  links.neighbors_are_listed(chain.links, owner, i)
  links.neighbors_are_listed(chain.links, owner, j)
  keys_are_in_order(chain, owner, i, j)
  if database.records.at(list[i]) is some(first) and database.records.at(list[j]) is some(second) {
    sort_key.keys_sort_as_values(chain.sort_fields.value, second, first)
  }
}

// **Where duplicates aren't allowed, no two members of one owner have the same sort key.**
pub proof fn sort_keys_are_unique(database: Database, index: ChainIndex, a: RecordId, b: RecordId) {
  require index < database.chains.size

  spec chain = database.chains[index]

  require chain.refuses_duplicates()
  require a != b and chain.owner(a) is not none and chain.owner(a) == chain.owner(b)

  claim database.records.at(a) is some(first)
    and database.records.at(b) is some(second)
    and not are_equal_in(chain.sort_fields.value, first, second)

  if database.records.at(a) is some(first) and database.records.at(b) is some(second) {
    sort_key.keys_sort_as_values(chain.sort_fields.value, first, second)
  }
}
