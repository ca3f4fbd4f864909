// Why a command was refused. The client gets ERR, the case's name and its message.
pub table Refusal | message: Str {
  unknown_command | "there is no such command"
  syntax          | "the command is malformed"
  bad_name        | "a name is a letter, then up to 31 letters, digits, hyphens or underscores"
  name_in_use     | "that name is already in use"
  limit           | "that would go over one of the server's limits"
  busy            | "another session is changing the database"
}
