// Defines record types and chain types, and finds them by name.
part of database

pub fn Database.type_named(self, name: Name) -> TypeIndex {
  @record_types.find_where(record_type => record_type.name == name) else fail Refusal.no_such_type
}

pub fn Database.define_record_type(edit self, take definition: RecordType) {
  if @record_types.any(other => other.name == definition.name) { fail Refusal.name_in_use }
  if @record_types.size >= schema.max_record_types { fail Refusal.limit }
  @record_types.push(Frozen.of(definition))
}

pub fn Database.chain_named(self, name: Name) -> ChainIndex {
  @chains.find_where(chain => chain.definition.name == name) else fail Refusal.no_such_chain
}

pub fn Database.define_chain_type(edit self, definition: ChainType) {
  if @chains.any(other => other.definition.name == definition.name) { fail Refusal.name_in_use }
  if @chains.size >= schema.max_chain_types { fail Refusal.limit }
  owner_type = @type_named(definition.owner)
  member_type = @type_named(definition.member)

  // A record would have two places in such a chain type, so its position would be ambiguous.
  if owner_type == member_type { fail Refusal.same_type }

  // Records that were stored earlier would have no owner.
  needs_owners = definition.retention is :mandatory and definition.insertion is :automatic
  if needs_owners and @end_of_type(member_type, :forward) is not none { fail Refusal.mandatory }

  sort_fields = key_fields(definition.order, @record_types[member_type])
  @chains.push(Chain.new(definition, owner_type, member_type, sort_fields))
}
