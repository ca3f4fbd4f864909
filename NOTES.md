# Notes

## Open questions
- **Which old database?** SPEC.md names none. The commands follow CODASYL and IDMS, without their status numbers.
- **Should data survive a restart?** SPEC.md asks for a test database, so it's kept in memory, and each start is clean.
- **May a mandatory member be stored without an owner?** Only in a MANUAL chain, as in CODASYL. It isn't a member until it's connected, and from then on it always has an owner.
- **What do sessions see of each other?** SPEC.md doesn't say. They share one database, and take turns to change it.

## Rules that must always hold
1. Walking a chain backward gives exactly the reverse of walking it forward.
2. A mandatory member is never left without an owner.
3. After the current record is erased, by me or by anyone else, my next step is to the record that followed it.
4. Rolling back to a savepoint restores the records and all of my positions, exactly.
5. A command that's refused changes no record and moves no position.
6. Nobody sees my changes before I commit them, and nobody's rollback undoes what I've committed.
7. The trace shows every position that moved, and no other.
