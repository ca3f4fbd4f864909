# navdb

navdb is a server that stands in for an old network-model database, in the style of CODASYL and IDMS. It's for people who are moving an old application, and need a test database that behaves as its code expects.

Records belong to ordered *chains*. Each chain has an *owner* and its *members*, such as a customer and its orders. The server remembers a *position* for your session, for each record type and for each chain type, and commands such as FIND NEXT start from there. It can trace how the positions move, and a savepoint restores them along with the records.

## Running your tests against it
Build the server and start it:

    stet build
    tmp/main --listen 127.0.0.1:7400

The data is in memory, so each start is clean. There's no sign-in, so anyone who can reach the address can read and change everything.

Connect with a tool such as `nc 127.0.0.1 7400`, and type the lines that are marked `>`, without the mark. Each example on this page begins on a fresh server.

The usual job has three steps:
1. Load the test data, with DEFINE and STORE.
2. Set a SAVEPOINT, and run a test.
3. Send ROLLBACK TO, so that the next test starts with the same records and the same positions.

Here the first test erases one of Ann's orders, and the second finds that it's back.

    > DEFINE RECORD customer name:TEXT KEY name
    OK
    > DEFINE RECORD order total:NUMBER
    OK
    > DEFINE CHAIN orders OWNER customer MEMBER order MANDATORY AUTOMATIC ORDER LAST
    OK
    > STORE customer name="Ann"
    OK CUSTOMER#1
    > STORE order total=120
    OK ORDER#2
    > STORE order total=75
    OK ORDER#3
    > SAVEPOINT loaded
    OK
    > FIND FIRST WITHIN orders
    OK ORDER#2 TOTAL=120
    > ERASE order
    OK 1
    > FIND NEXT WITHIN orders
    OK ORDER#3 TOTAL=75
    > ROLLBACK TO loaded
    OK
    > FIND FIRST WITHIN orders
    OK ORDER#2 TOTAL=120
    > ROLLBACK
    OK

ROLLBACK TO keeps the savepoint for the next test, and the plain ROLLBACK at the end lets it go. Run each test on the connection that set the savepoint, since no other can change anything meanwhile. A test mustn't send COMMIT or a plain ROLLBACK itself. Either one forgets the savepoint, and COMMIT also keeps the test's changes.

## What you can rely on
These rules are proved for every schema and all data, one command at a time:
- Walking a chain backward gives exactly the reverse of walking it forward.
- A mandatory member is never left without an owner.
- After you erase a chain's current member, your next step is to the nearest member that's left.
- Rolling back to a savepoint restores exactly the records and positions that you had there.
- Keys stay unique, sorted chains stay in order, and a search finds what plain steps would.

It's only tested that a line is parsed and answered as this page says, and that a valid change has the effect it should. So are the way that sessions take turns and see each other's commits, the trace, and everything about time and memory. [The last section](#whats-proved-and-whats-tested) has the whole list, and says where each proof stops.

## The protocol
A command is one line over TCP, and case only matters inside quotes. A value is a 64-bit integer, or UTF-8 text in double quotes, with `""` for a quote. The last line of a reply begins with `OK`, or is `ERR code message` ([src/refusal.stet](src/refusal.stet) lists the codes). A refused command changes nothing. A line that doesn't begin with a command's word closes the connection.

### Defining
    DEFINE RECORD type field:NUMBER|TEXT ... [KEY field]
    DEFINE CHAIN chain OWNER type MEMBER type MANDATORY|OPTIONAL AUTOMATIC|MANUAL ORDER order
    SCHEMA

No two records of a type may have the same KEY. A MANDATORY member can't be disconnected. STORE connects an AUTOMATIC member, and a MANUAL one waits for CONNECT. SCHEMA lists the definitions.

| Order | A new member goes |
|-|-|
| `FIRST`, `LAST` | at that end |
| `NEXT`, `PRIOR` | just after or before the chain type's position |
| `ASCENDING\|DESCENDING field ... [DUPLICATES FIRST\|LAST\|NOT ALLOWED]` | by its sort key |

A sorted order has one or more fields, each with its own direction, as in `ORDER ASCENDING name DESCENDING grade`. Together they're the *sort key*, and the first field that differs decides. Text is compared by its bytes. MODIFY places a member afresh only if its key's value changes.

A member whose whole key equals others' goes before them with DUPLICATES FIRST, and after them with DUPLICATES LAST, which is the default and which SCHEMA leaves out. With NOT ALLOWED, a STORE, MODIFY, CONNECT or RECONNECT that would give one owner two members with the same key gets `ERR duplicate`.

### Finding
| Command | Finds |
|-|-|
| `FIND FIRST\|LAST\|NEXT\|PRIOR\|OWNER\|CURRENT WITHIN chain` | a record in the chain that the chain type's position is in. From the owner, NEXT is the first member and PRIOR is the last |
| `FIND FIRST\|LAST\|NEXT\|PRIOR\|CURRENT type` | a record of that type, in the order they were stored |
| `FIND KEY type value`, `FIND ID ORDER#2` | the record with that key or id |
| `FIND CURRENT`, `GET` | the session's record. GET moves no position |

A record that's found, stored, modified, connected, disconnected or reconnected becomes current of the session, of its type, and of every chain that it owns or is in. A step past either end gets `ERR end`.

### Searching
    FIND FIRST|LAST|NEXT|PRIOR WITHIN chain USING field=value ...
    FIND FIRST|LAST|NEXT|PRIOR WITHIN chain FROM field=value ...

A search begins with the member that the same FIND would give without USING or FROM. It goes forward for FIRST and NEXT, and backward for LAST and PRIOR, and finds the first member that qualifies. It never wraps around or enters another owner's chain. The reply, positions and trace are those of FIND ID on that member. If none qualifies, the reply is `ERR not_found`.

- With USING, a member qualifies if all the named fields have those values. They may be any of its fields, in any order, and the chain needn't be sorted.
- With FROM, the fields have to be the first one or more of the sort key, in its order, or the search gets `ERR no_key`. Going forward, a member qualifies unless it sorts before those values, and going backward, unless it sorts after them.

Here each item has one price for a day, and `FIND LAST ... FROM` gives the price that was in force on any day.

    > DEFINE RECORD item
    OK
    > DEFINE RECORD price day:NUMBER cents:NUMBER
    OK
    > DEFINE CHAIN prices OWNER item MEMBER price MANDATORY AUTOMATIC ORDER ASCENDING day DUPLICATES NOT ALLOWED
    OK
    > STORE item
    OK ITEM#1
    > STORE price day=19990901 cents=275
    OK PRICE#2
    > STORE price day=19990101 cents=250
    OK PRICE#3
    > STORE price day=19990101 cents=260
    ERR duplicate another member of that owner has that sort key
    > FIND LAST WITHIN prices FROM day=19990630
    OK PRICE#3 DAY=19990101 CENTS=250
    > FIND NEXT WITHIN prices USING cents=275
    OK PRICE#2 DAY=19990901 CENTS=275
    > FIND FIRST WITHIN prices USING day=19990630
    ERR not_found there is no such record

A search on the first one or more sort fields uses an index, so it's quick however long the chain is. If USING names other fields as well, it walks just the members that match on those first ones. Any other search walks the chain, and other sessions wait meanwhile, even to read, which can be several seconds for a million members.

### Changing
| Command | Effect |
|-|-|
| `STORE type field=value ...` | Adds a record, whose other fields are 0 or `""`. It joins the current chain of each automatic chain type |
| `MODIFY type field=value ...` | Changes the session's record, which has to be of that type |
| `ERASE type` | Erases the session's record, unless it owns members. The reply counts the records erased |
| `ERASE type PERMANENT` | Also erases its mandatory members, and theirs in turn, and disconnects optional ones |
| `ERASE type SELECTIVE` | Also erases optional members that would be left in no chain |
| `ERASE type ALL` | Erases all of its members, and theirs in turn |
| `CLEAR type` | Erases every record of that type and no other, as described below |
| `CONNECT type TO chain` | Adds that type's current record to the current chain |
| `DISCONNECT type FROM chain` | Takes it out |
| `RECONNECT type WITHIN chain` | Moves it to the current chain. Find the member first, and then its new owner |

When a chain's current member is erased or disconnected, the position becomes the *gap* that it left. NEXT and PRIOR go to the members that were on either side at that moment, whichever session made the change, and `ORDER NEXT` or `ORDER PRIOR` fills the gap. When the owner is erased, the chain type has no position.

### Clearing a record type
`CLEAR type` erases every record of that type, and replies with their number, which is `OK 0` if there are none. It needs no position, and makes nothing current. Every session's positions end up as they do after ERASE. The type and its chain types stay defined. The erased records' keys are free again, but their numbers aren't used again.

Records of other types keep their values, and their places under the owners that are left. Optional members of the erased records are disconnected. A mandatory member can't be, so clear the members' type before the owners':

    > DEFINE RECORD customer
    OK
    > DEFINE RECORD order
    OK
    > DEFINE CHAIN orders OWNER customer MEMBER order MANDATORY AUTOMATIC ORDER LAST
    OK
    > STORE customer
    OK CUSTOMER#1
    > STORE order
    OK ORDER#2
    > CLEAR customer
    ERR mandatory that would leave a mandatory member without an owner
    > CLEAR order
    OK 1
    > CLEAR customer
    OK 1

| Refusal | When |
|-|-|
| `ERR mandatory` | Some record of that type owns a mandatory member. If records of two types own each other that way, use ERASE PERMANENT |
| `ERR no_such_type`, `ERR bad_name` | There's no such type, or the word isn't a valid name |
| `ERR syntax` | The type is missing, or a word follows it |
| `ERR no_transaction`, `ERR busy` | The session is stopped, or has waited five seconds for its turn, as with any change |
| `ERR full` | The server is full and the session is in a transaction, or there isn't enough memory to erase so many records at once |

A CLEAR takes about as long as one ERASE of as many records, which is up to a few seconds for 100,000, for each chain type that they're in. Sorted chains are the slowest, and disconnecting a member costs nearly as much as erasing it, so even clearing one owner can be slow. Other sessions can read meanwhile, but their changes can get `ERR busy`.

Like an ERASE, a CLEAR needs memory for each record that it erases or disconnects, so it can get `ERR full` well before the server is full. A 64 MB server holds about 200,000 small records in one chain, but can refuse to clear 120,000. A full one can even refuse to clear their one owner. Erase them a few at a time then, or give the server more memory.

### Savepoints and other sessions
    SAVEPOINT name     ROLLBACK TO name     RELEASE name     ROLLBACK     COMMIT

Without a savepoint, each change is committed at once. The first SAVEPOINT begins a transaction. ROLLBACK TO restores records, definitions and positions, and keeps that savepoint. RELEASE forgets a savepoint and the later ones, and commits if none is left. ROLLBACK goes back to the first savepoint and ends the transaction. Losing the connection rolls back too.

Each connection is a session with its own positions, and all share one database. During a transaction, other sessions read what was last committed. Their changes and savepoints wait their turn for up to five seconds, and then get `ERR busy`, which stops them. They wait behind a long ERASE or CLEAR in the same way.

### Stopped sessions
A script often sends its lines without waiting for the replies. If its SAVEPOINT failed, the lines behind it would change the data for good. So the server *stops* a session when:
- a SAVEPOINT that would begin a transaction is refused, for any reason; or
- a change gets `ERR busy`.

Send a plain ROLLBACK to end the stop, and then try again. It moves no position.

    > SAVEPOINT
    ERR syntax the command is malformed
    > DEFINE RECORD note
    ERR no_transaction the SAVEPOINT was refused, so send ROLLBACK to go on
    > ROLLBACK
    OK
    > DEFINE RECORD note
    OK

Until then, only GET, POSITIONS, SCHEMA and TRACE work. Every other command gets `ERR no_transaction` at once, even FIND, SAVEPOINT, ROLLBACK TO, RELEASE and COMMIT, and its message gives the stop's first cause. A line that can't be parsed gets its usual reply. A stopped session holds nobody up, and others' commits shift its positions as ever.

No other refusal stops a session. So take care with a SAVEPOINT inside a transaction. If it's refused, the transaction goes on, and a later ROLLBACK TO can't go back to that point.

### Tracing
POSITIONS lists each position that's set, as in `AT CHAIN ORDERS CUSTOMER#1/ORDER#2`. After `TRACE ON`, each reply begins with a `SHIFTED` line for each position that other sessions' changes have affected, and a `MOVED` line for each that the command did. `CUSTOMER#1/ORDER#2/GAP` is the gap after that order, and `CUSTOMER#1/GAP` is at the front.

    > DEFINE RECORD customer
    OK
    > DEFINE RECORD order
    OK
    > DEFINE CHAIN orders OWNER customer MEMBER order MANDATORY AUTOMATIC ORDER LAST
    OK
    > STORE customer
    OK CUSTOMER#1
    > STORE order
    OK ORDER#2
    > TRACE ON
    OK
    > ERASE order
    MOVED SESSION ORDER#2 -> ORDER#2/ERASED
    MOVED RECORD ORDER ORDER#2 -> ORDER#2/ERASED
    MOVED CHAIN ORDERS CUSTOMER#1/ORDER#2 -> CUSTOMER#1/GAP
    OK 1

### Limits
The server holds up to a million records, 250 record types and 250 chain types. A record may have 250 fields, a text 4,000 bytes, a line 65,536 bytes, and a session 1,000 savepoints at a time.

A client may write a script of 32 MB before it reads any reply, and every line is run and answered, in order. Past that, or sooner if memory is short, the server stops reading until the client reads some replies. A client that only goes on writing then hangs until it's cut off, after an hour, and what it had committed stays. So read the replies as you go if a script is longer. While a script waits to be run, it needs two to four times its size in memory beside the data. On a small server, its changes can get `ERR full` sooner for that reason, and its connection can be closed if other sessions fill the server meanwhile.

A client may pause for an hour, whether between lines, in the middle of one, or with replies unread. The hour runs from when it last sent anything or, if the server is waiting to send, from when it last read. After that its connection is closed, and any transaction is rolled back. Outside a transaction, a paused client holds nobody up.

### Room after an ERASE or a CLEAR
`STET_MEMORY`, as in `STET_MEMORY=64MB`, sets the server's memory limit, and data may fill about 70% of it. Once an ERASE or a CLEAR is committed, at least four fifths as many new records fit as if the erased ones had never been stored.

If they were stored in between records that stay, and memory is tight, the server has to move those together first. The next SAVEPOINT or change then waits, usually for two or three seconds, and up to about twenty if the server is still nearly full. ERASE, CLEAR, DISCONNECT and reading go on meanwhile, and the wait doesn't count toward `ERR busy`.

Up to a twentieth of the limit, or 2 MB if that's more, can stay in holes that only fit records of about the erased ones' size. So fewer than four fifths may fit if the erasure should have left less than five times that much free, which is 16 MB on a 64 MB server. The holes that MODIFY and DISCONNECT leave can stay too. To get all the room back, also CLEAR the types whose records were stored in between and load them again, or restart the server. Storing each type's records together avoids the holes.

## What's proved, and what's tested

### The proofs
The rules below are proved for every schema and all data, one command or one commit at a time. The code that joins commands together is only tested. That code remembers a session's positions and whether it's stopped, makes writers take turns, answers `ERR busy` and `ERR full`, and decides when to commit. So it's only tested that others see your changes once you commit and never before, and that no commit undoes another.

| Proved | Where the proof stops |
|-|-|
| Stepping backward from an owner gives exactly the reverse of stepping forward, and both meet all of its members. FIND NEXT and FIND PRIOR take those steps. | |
| Every member's owner exists. In a mandatory, automatic chain type, every record of the member type has an owner. A mandatory member that has an owner has one until it's erased, unless a rollback undoes its CONNECT. | |
| ERASE takes no other record unless it erases one of that record's owners too. | Which optional members it takes is only tested. |
| After CLEAR, no record of that type is left. Every record of another type has the same values, and the same place under each owner that's left. Unless the server is busy or short of memory, it's refused just when there's no such type, or a record of that type owns a mandatory member. | The number in its reply is only tested. |
| If an ERASE or a CLEAR takes a chain's current member, your position becomes the gap between the nearest members that are left. A gap that you're already at widens in the same way. If it takes the owner, you have no position in that chain type. No other position moves. | The gaps that DISCONNECT, RECONNECT and MODIFY leave are only tested. |
| An ERASE or a CLEAR that's committed by itself moves other sessions' chain positions in the same way. | What a transaction of several changes does to them is only tested. |
| From a gap, FIND NEXT and FIND PRIOR go to the members that were on either side of it. If none followed it, NEXT goes to the first member that has since joined past it, and never back to one before it. | In a sorted chain, "past it" depends on the sort key of the member that left. That the gap remembers that key is only tested. |
| By record type, FIND NEXT and FIND PRIOR go to the nearest record that was stored after or before the current one, even if that's erased. They're refused only if there's none. | |
| FIND makes the record that it finds current of the session, of its type, and of each chain that it owns or is in, and moves no other position. | |
| No two records of a type have the same key. Looking up a key gives the record that has it whenever there's one, and never another. | That FIND KEY looks up the type and value that you gave is only tested. |
| A sorted chain is always in the order of the whole keys that its members have now. | The order of equal keys is only tested. |
| Where duplicates aren't allowed, no two members of one owner have the same sort key. | That a change which makes no duplicate is accepted is only tested. |
| A search finds exactly the member that you'd reach by taking plain steps and comparing each one, from a member, an owner or a gap. If its fields and values are valid and the chain has a position, it's refused only if no member qualifies. | Which refusal a search gets is only tested. |
| A savepoint holds the session's records and positions as they were, no later command alters it, and a rollback to it restores exactly those. So rolling back a CLEAR puts every record back in its old place in each chain. | |
| COMMIT, RELEASE, GET, SCHEMA, POSITIONS and TRACE change no record and move none of the session's positions. FIND changes no record. | |
| A refused command leaves the session's records and positions as they were. | For `ERR busy` and `ERR full` this is only tested, including when a change runs out of memory halfway. |
| A stopped session's commands change no record or definition and move no position, and it never takes a turn to write or commits. A plain ROLLBACK is always accepted and ends the stop, and no other command does. | That a refused SAVEPOINT or `ERR busy` stops the session is only tested, and so is which other commands it accepts. |
| Moving a record to other memory changes no record, definition or chain. | That this makes room, and that it undoes nobody's commit, is only tested. |
| A commit saves exactly the records and chains that it's given. | |

What the table says of FIND and CLEAR is for a session that isn't stopped. The proofs don't show that a command always finishes. That a position names only members of its own chain is checked on every step, and a few smaller assumptions are checked at run time too. If a check failed, only that connection would end, and nothing of its would be committed. Moving other sessions' positions is proved not to panic, short of running out of stack or memory.

### The tests
The rest is only tested: parsing and the wording of replies, that a valid change is accepted and has the effect it should, which record the other kinds of FIND choose, where the unsorted orders put a member, the trace, and how much time and memory anything takes.

There are three kinds of test:
- **Worked examples** try each command in src/session.tests. Those in src/main.tests run the whole server on a simulated network, with clients that race, pause and hang up, and they include the examples on this page.
- **Random commands** on random schemas are compared with a slow, plain model in src/model.tests. Three clients also send them to the whole server, and every reply and line of trace is compared with src/model_server.tests.
- **Scripts** in test/ try the built server for speed, at the largest sizes and with little memory. Each is named for what it checks.

`stet prove --thorough` checks the proofs, and `stet test --thorough --scripts` runs all of these tests. Two more scripts take too long for that. slow/million.stet fills the server to its limit and clears it, and slow/last_replies.stet pauses for eight real minutes.
