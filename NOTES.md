# Notes

## Rules that must always hold
1. Walking a chain backward gives exactly the reverse of walking it forward.
2. A mandatory member is never left without an owner.
3. After the current record is erased, by me or by anyone else, my next step is to the record that followed it.
4. Rolling back to a savepoint restores every record, its place in each chain and all of my positions, exactly, even after a CLEAR.
5. A command that's refused changes no record, moves no position, and never makes the server too full for the next one.
6. Nobody sees my changes before I commit them, and nobody's rollback undoes what I've committed.
7. The trace shows every position that moved, and no other.
8. If my SAVEPOINT fails to begin a transaction, or a change of mine gets `ERR busy`, nothing that I send before my next plain ROLLBACK changes a record or a definition, or moves a position of mine.
9. A search finds exactly the member that I'd reach by taking plain steps and comparing each one myself.
10. A sorted chain is always in the order of its members' whole keys. Where duplicates aren't allowed, no two members of one owner ever have the same sort key.
11. When CLEAR replies OK, no record of that type is left, and every record of another type is still there, with the same values.
12. A pause of under an hour never costs me my transaction or a reply, wherever I pause, on a server that has memory to spare.

## Other rules

### Lines and definitions
- A blank line gets no reply. A line that's too long gets `ERR limit`, and closes the connection. A last line with no line end isn't run.
- A text can't have a tab or another ASCII control character.
- A line that's wrong whatever the database holds, such as one that names a field twice, counts as one that can't be parsed. So in a stopped session it gets its own refusal, and not `ERR no_transaction`.
- A chain type has one member type, which can't be its owner's type. Chain types may form a cycle.
- A chain type that's defined after some records of its member type starts empty. If it's mandatory and automatic, it's refused.
- Each sort field needs its own ASCENDING or DESCENDING, so a field may be called DUPLICATES. A sort field that's named twice gets `ERR name_in_use`, and DUPLICATES on an unsorted order gets `ERR syntax`.

### Changes
- A record's number comes from one counter for all types. An erased record's number isn't used again, but a rolled-back one's is, so a replay gives the same ids.
- A MANDATORY MANUAL record has no owner until it's connected. It isn't a member until then, and from then on it always has an owner.
- RECONNECT always places a member afresh, so even under the same owner it goes before or after its equals, as DUPLICATES says.
- A duplicate sort key is the last thing that a change is refused for. A member never clashes with itself.

### Steps, searches and gaps
- The dialect is CODASYL's, without its status numbers. So a step past the end of a chain leaves the position on the last member, where IDMS would move it to the owner.
- A search that names no field gets `ERR syntax`, and a wrong or repeated field or value is refused as STORE refuses it. Those refusals come first, then `ERR no_key`, and then `ERR no_position`. FROM in an unsorted chain gets `ERR no_key`.
- A search that uses the index is quick however many keys are equal. So is the check for a duplicate, however long the chain is.
- The time that another session's search spends walking a chain counts toward the five seconds of a change that's waiting its turn.
- If a session moves a member, by changing its sort key or by RECONNECT, that session's position follows the member. Other sessions get a gap where it was. A member that ends up between the same neighbors hasn't moved.
- If a member beside a gap leaves too, the one that was then beyond it takes its place.
- NEXT and PRIOR pass over a member that another session has since added in the gap, even in a sorted chain. If 30 is erased from 10, 30, 50 and another session then stores 40, NEXT gives 50, and a search from there doesn't find 40.
- If nothing follows a gap, NEXT finds a member that has since joined past it, as a queue's reader needs. In a sorted chain that's one that sorts after the member that left, or has the same key unless the order says DUPLICATES FIRST. With ORDER FIRST there's never one.
- NEXT from a gap never goes back to the member before the gap, whatever its sort key has been changed to, or to a newcomer in front of it. If 30 is erased from 10, 30, and another session changes 10 to 40 and stores 35, NEXT gets `ERR end`.

### Savepoints and the trace
- A newer savepoint hides an older one of the same name. COMMIT with no savepoint does nothing, and ROLLBACK with none is refused unless the session is stopped.
- POSITIONS and the trace name a gap by the member before it. So a gap hasn't moved when only the member after it changes, though NEXT then leads elsewhere.
- SHIFTED lines show the net effect since the session's last command. `ERR busy` and the reply to a line that can't be parsed have none, so they come with the next reply.

### Memory
- Once data fills the server, commands that may add to it get `ERR full`. Those are SAVEPOINT, every change in a transaction, and every other change but ERASE, CLEAR and DISCONNECT. Erased records take memory until their ERASE or CLEAR is committed.
- Under 64 MB, the server is full at 75% of the limit less 3 MB, if that comes before 70%, to leave room to run a command.
- An ERASE needs memory for all that it takes, as a CLEAR does, and a MODIFY for a copy of its record. So a very large one can get `ERR full` before the server is full, while smaller ones still work. Such a refusal waits a second or so, and three at most, for the memory that it used to be free again. From then on the server is full half a megabyte later, to make up for some that never is.
- A sorted chain keeps a copy of each member's sort key, and that of a member that has left for as long as any position is at its gap. A STORE, MODIFY, CONNECT or RECONNECT gets `ERR full` if the keys of several fields that it may make would fill the server.
- A full server still sends every reply whole, however large, so a command that only reads never gets `ERR full`.
- The memory limit also limits connections, to about two for each MB. The next one gets `ERR limit`.
- Sessions' positions take memory that's never refused. On a full 64 MB server, about 60 sessions that each have a position in 250 chain types use it up, or 40 with the trace on, and a connection can then be closed.
