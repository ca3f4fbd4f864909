// A search on the first sort fields has to be quick in a long chain, with many equal keys.
import net
import ./driver { check, connect, pipeline, send_all, time_of, with_server }

const staff_count = 100_000

fn main() {
  with_server("1G", () => {
    client = connect()
    store_staff(client)
    check_quick(client, [
      ("FIND FIRST WITHIN staff USING name=\"Roy\"", "OK EMP#100001 "),
      ("FIND LAST WITHIN staff USING grade=0 name=\"Lee\"", "OK EMP#2 "),
      ("FIND FIRST WITHIN desks FROM desk=50000", "OK EMP#50001 "),
      ("FIND NEXT WITHIN staff USING name=\"Abe\"", "ERR not_found "),
    ])
    check_quick(client, [
      ("FIND LAST WITHIN staff FROM name=\"Lee\" grade=0", "OK EMP#2 "),
      ("FIND PRIOR WITHIN staff USING name=\"Lee\"", "OK EMP#3 "),
      ("FIND PRIOR WITHIN staff USING name=\"Lee\" grade=-1", "ERR not_found "),
      ("FIND NEXT WITHIN desks USING desk=99999", "OK EMP#100000 "),
    ])
    check_quick(client, [
      ("STORE emp desk=50000", "ERR duplicate "),
      ("MODIFY emp desk=50000", "ERR duplicate "),
    ])

    // These walk the whole chain.
    check(client, "FIND FIRST WITHIN staff USING desk=50001", "OK EMP#50002 ")
    check(client, "FIND LAST WITHIN desks USING grade=1", "ERR not_found ")
  })
}

// The first half are called Lee, and the rest Roy.
fn store_staff(client: net.Conn) {
  send_all(client, [
    "DEFINE RECORD dept no:NUMBER KEY no",
    "DEFINE RECORD emp name:TEXT grade:NUMBER desk:NUMBER",
    "DEFINE CHAIN staff OWNER dept MEMBER emp MANDATORY AUTOMATIC"
      + " ORDER ASCENDING name DESCENDING grade DUPLICATES FIRST",
    "DEFINE CHAIN desks OWNER dept MEMBER emp OPTIONAL AUTOMATIC"
      + " ORDER ASCENDING desk DUPLICATES NOT ALLOWED",
    "STORE dept no=1",
  ])

  send_all(client, List.filled_by(staff_count, i => {
    name = if i < staff_count / 2 { "Lee" } else { "Roy" }
    "STORE emp name=\"{name}\" grade=0 desk={i + 1}"
  }))
}

// Sends the commands 2,500 times over, and compares how each reply begins.
fn check_quick(client: net.Conn, cases: [(Text, Text)]) {
  time = time_of(() => {
    replies = pipeline(client, 2_500 * cases.size, i => cases[i % cases.size].0)
    for i, reply in replies {
      (command, expected) = cases[i % cases.size]
      if not reply.starts_with(expected) { panic("{command}: {reply}") }
    }
  })

  if time >= 2s { panic("{cases[0].0} and the rest took {time}") }
}
