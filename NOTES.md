# Notes

## Open questions
None.

## Rules that must always hold
1. Walking a chain backward gives exactly the reverse of walking it forward.
2. A mandatory member is never left without an owner.
3. After the current record is erased, by me or by anyone else, my next step is to the record that followed it.
4. Rolling back to a savepoint restores the records and all of my positions, exactly.
5. A command that's refused changes no record and moves no position.
6. Nobody sees my changes before I commit them, and nobody's rollback undoes what I've committed.
7. The trace shows every position that moved, and no other.
8. If my SAVEPOINT fails to begin a transaction, nothing that I send before my next plain ROLLBACK changes a record or a definition, or moves a position of mine.
9. A search finds exactly the member that I'd reach by taking plain steps and comparing each one myself.
10. Where duplicates aren't allowed, no two members of one owner ever have the same sort key.
11. A sorted chain is always in the order of its members' whole keys.
12. When CLEAR replies OK, no record of that type is left, and every record of another type is still there, with the same values.
13. Rolling back a CLEAR brings back every record, in its old place in each chain.
14. After a change of mine gets `ERR busy`, nothing that I send before my next plain ROLLBACK changes a record or a definition, or moves a position of mine.
15. A pause of under an hour never costs me my transaction or a reply, wherever I pause, on a server that has memory to spare.
16. A refused command never makes the server too full for the next one.

## Other rules
- The dialect is CODASYL's, without its status numbers. The data is in memory, and each start is clean.
- A MANDATORY MANUAL record has no owner until it's connected. It isn't a member until then, and from then on it always has an owner.
- Writers take turns, and a transaction may pause for an hour, since its client may be stopped in a debugger. Nobody else can change anything meanwhile.
- A step past the end of a chain leaves the position on the last member, as in CODASYL. IDMS would move it to the owner.
- A chain type has one member type, which can't be its owner's type. Chain types may form a cycle.
- A chain type that's defined after some records of its member type starts empty. If it's mandatory and automatic, it's refused.
- A record's number comes from one counter for all types. An erased record's number isn't used again, but a rolled-back one's is, so a replay gives the same ids.
- If a session moves a member, by changing its sort key or by RECONNECT, that session's position follows the member. Other sessions get a gap where it was. A member that ends up between the same neighbors hasn't moved.
- MODIFY places a member afresh only if its sort key's value changes. RECONNECT always does, so even under the same owner it goes before or after its equals, as DUPLICATES says.
- A duplicate sort key is the last thing that a change is refused for. A member never clashes with itself, or with another owner's.
- Each sort field needs its own ASCENDING or DESCENDING, so a field may be called DUPLICATES. A sort field that's named twice gets `ERR name_in_use`, and DUPLICATES on an unsorted order gets `ERR syntax`.
- A search that names no field gets `ERR syntax`, and a wrong or repeated field or value is refused as STORE refuses it. Those refusals come first, then `ERR no_key`, and then `ERR no_position`. FROM in an unsorted chain gets `ERR no_key`.
- A search on the first one or more sort fields is quick however long the chain is, and however many keys are equal. So is the check for a duplicate.
- Other sessions wait while a search walks a chain, even if they only read. That time counts toward the five seconds of a change that's waiting its turn.
- A gap is between the members that were beside the one that left, at the moment it left. If one of those leaves too, the one that was then beyond it takes its place. NEXT and PRIOR pass over a member that another session has since added in the gap, even in a sorted chain. If 30 is erased from 10, 30, 50 and another session then stores 40, NEXT gives 50, and a search from there doesn't find 40.
- POSITIONS and the trace name a gap by the member before it. So a gap hasn't moved when only the member after it changes, though NEXT then leads elsewhere.
- If nothing follows a gap, NEXT finds a member that has since joined past it, as a queue's reader needs. In a sorted chain that's one that sorts after the member that left, or has the same key unless the order says DUPLICATES FIRST. With ORDER FIRST there's never one. The member before the gap never counts, whatever its sort key has been changed to.
- NEXT from a gap never goes back in front of the member before the gap, even to a newcomer that sorts after the member that left. If 30 is erased from 10, 30, and another session changes 10 to 40 and stores 35, NEXT gets `ERR end`.
- SHIFTED lines show the net effect since the session's last command. `ERR busy` and the reply to a line that can't be parsed have none, so they come with the next reply.
- A newer savepoint hides an older one of the same name. COMMIT with no savepoint does nothing, and ROLLBACK with none is refused unless the session is stopped.
- A line that's wrong whatever the database holds, such as one that names a field twice, counts as one that can't be parsed. So in a stopped session it gets its own refusal, and not `ERR no_transaction`.
- CLEAR gets `ERR mandatory` while a record of that type owns a mandatory member, even where two types own each other. Neither can then be cleared until ERASE PERMANENT has taken those records.
- A CLEAR whose type isn't a valid name gets `ERR bad_name`, as an ERASE does.
- A text can't have a tab or another ASCII control character.
- A change also waits its turn behind another session's ERASE or CLEAR, so one that takes over five seconds gets others `ERR busy`, which stops them.
- A blank line gets no reply. A line that's too long gets `ERR limit`, and closes the connection.
- Once data fills 70% of the memory limit (`STET_MEMORY`), commands that may add to it get `ERR full`. Those are SAVEPOINT, every change in a transaction, and every other change but ERASE, CLEAR and DISCONNECT. Under 64 MB that's at 75% less 3 MB, if that comes sooner, to leave room to run a command. Erased records take memory until their ERASE or CLEAR is committed, and README.md says how much of it then comes back.
- An ERASE or a CLEAR needs memory for all that it takes, and a MODIFY for a copy of its record, so a very large one can get `ERR full` before the server is full. Smaller ones still work. That refusal waits a second or so, and three at most, for the memory that it used to be free again. From then on the server is full half a megabyte later, to make up for some that never is.
- A sorted chain keeps a copy of each member's sort key, and that of a member that has left for as long as any position is at its gap. A STORE, MODIFY, CONNECT or RECONNECT gets `ERR full` if the keys of several fields that it may make would fill the server.
- A full server still sends every reply whole, however large, so a command that only reads never gets `ERR full`.
- The memory limit also limits connections, to about two for each MB. The next one gets `ERR limit`.
- Sessions' positions take memory that's never refused. On a full 64 MB server, about 60 sessions that each have a position in 250 chain types use it up, or 40 with the trace on, and a connection can then be closed.
