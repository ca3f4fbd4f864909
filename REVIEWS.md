# Reviews

## 2027-01-07, after CLEAR (ab06a20)
One small bug. I found no lost data, wrong record or position, or panic.

### What I tried, in the built server
- About 1.2 million random commands from three sessions, on 1,084 random schemas, with CLEAR, searches and transactions. The replies and POSITIONS all agreed with a model written for this review.
- Six writers racing with STORE, CLEAR and rolled-back CLEARs. The orders stored and the orders cleared added up.
- The limits of numbers, texts, ids and lines; names that are command words; GET, TRACE and CONNECT as a connection's first line; a script cut off in mid-line; a hang-up during a CLEAR; two silent minutes in a transaction.
- CLEAR of a million records with 200 sessions inside the chain (21 s), of records in 250 chain types, and of long sort keys. It took 1.3 to 1.6 times as long as an ERASE ALL, where I timed both.
- CLEAR on servers of 16 to 256 MB, up to full, with readers beside it, in a transaction, and again and again. No reader was cut off, and no memory leaked.

### Bugs
**1. For up to a second after a CLEAR gets `ERR full`, a server that has room refuses other commands as full.**
- Input: with `STET_MEMORY=64MB`, A sends the eleven lines that the CLEAR ticket's cases begin with, and then `STORE order no=N` with N = 100 + i × 7919 mod 1000003, for i from 0 to 66,999. A sends `CLEAR order`, and gets `ERR full`. B at once sends `SAVEPOINT t`, and A sends `STORE order no=1`.
- Right answer: `OK` for both, as they get without the CLEAR. README.md says that a refused command changes nothing, and NOTES.md has these commands refused once *data* fills 70% of the limit. There's room for 5,155 more orders.
- What it did: both got `ERR full`, which stops B's session, so B's whole script would be refused. The STORE worked 0.7 to 0.8 s later. B's SAVEPOINT was refused in all six runs, with 67,000, 69,000 and 71,000 orders. Afterward there was room for about 150 fewer orders, or 1,400 fewer records of 50,000 where each was in two sorted chains.

### For the owner to decide
README.md or NOTES.md names each of these gaps, but they could hurt a user.
1. **CLEAR can run out of memory well before the server is full.** A 64 MB server holds 170,000 small records in one ORDER LAST chain. With 119,000, CLEAR got `ERR full`, though ERASE ALL of their owner worked. With 136,000 neither did. On a full server, even the CLEAR of a single record was refused, since it owned 170,000 optional members.
2. **A large CLEAR gets other writers `ERR busy`.** README.md's "a few seconds for 100,000" is for one chain type. It took 8 s with the records in five unsorted chain types, and 28 s in five sorted ones, on a busy machine. There, clearing just their one owner took 17 s.
3. **Two types that own each other as mandatory members can't be cleared.** With a department that has an employee and is managed by that employee, `CLEAR emp` and `CLEAR dept` both get `ERR mandatory`. The way out, ERASE PERMANENT, takes both. This is NOTES.md's open question.
4. **A search from a gap can miss a member that's there.** A is on 30 in a chain of 10, 30, 50. B erases 30 and stores 40. A's `FIND NEXT WITHIN orders USING no=40` gets `ERR not_found`. The owner has accepted this for plain steps.
5. **A refused SAVEPOINT inside a transaction protects nothing.** `SAVEPOINT a`, `SAVEPOINT 1`, `CLEAR order`, `ROLLBACK TO 1` and `COMMIT`, sent as one script, erase every order for good. An earlier ticket asked for the transaction to go on, but CLEAR makes the slip cost more.
6. **Positions can use up a full server's memory.** On a full 64 MB server, the 91st session with the trace on and a position in 250 chain types was closed with no reply.
