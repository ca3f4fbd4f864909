// Why a command was refused. The client gets ERR, a code and the message. The code is the case's
// name, unless `Refusal.code` gives another.
pub table Refusal | message: Str {
  unknown_command | "there is no such command"
  syntax          | "the command is malformed"
  bad_name        | "a name is a letter, then up to 31 letters, digits, hyphens or underscores"
  name_in_use     | "that name is already in use"
  bad_value       | "a value is a 64-bit integer, or up to 4000 bytes of text in quotes"
  no_such_type    | "there is no record type with that name"
  no_such_chain   | "there is no chain type with that name"
  no_such_field   | "the record type has no field with that name"
  wrong_kind      | "that field holds the other kind of value"
  wrong_type      | "the command is for a record of another type"
  no_position     | "there is no current position to start from"
  erased          | "the current record has been erased, or has left the chain"
  not_found       | "there is no such record"
  end             | "there are no more records that way"
  same_type       | "a chain's owner and member have to be of different types"
  mandatory       | "that would leave a mandatory member without an owner"
  no_key          | "the record type has no key"
  not_sort_key    | "FROM needs the first fields of the chain's sort key, in their order"
  duplicate       | "another record of that type has that key"
  same_sort_key   | "another member of that owner has that sort key"
  is_member       | "the record is already a member of that chain type"
  not_member      | "the record isn't a member of that chain type"
  has_members     | "the record still owns members"
  no_savepoint    | "there is no such savepoint"
  savepoint_stop  | "the SAVEPOINT was refused, so send ROLLBACK to go on"
  busy_stop       | "a change was refused as busy, so send ROLLBACK to go on"
  limit           | "that would go over one of the server's limits"
  full            | "the server has no memory for more data"
  busy            | "another session is changing the database"
}

// Two causes can share a code, and each have a message that fits it.
pub fn Refusal.code(self) -> Str {
  match self {
    :not_sort_key => "no_key"
    :same_sort_key => "duplicate"
    :savepoint_stop | :busy_stop => "no_transaction"
    else => @name
  }
}
