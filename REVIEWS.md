# Reviews

## 2027-01-07, after CLEAR (ab06a20)
One small bug. I found no lost data, wrong record or position, or panic.

### What I tried, in the built server
- About 1.2 million random commands from three sessions, on 1,084 random schemas, with CLEAR, searches and transactions. The replies and POSITIONS all agreed with a model written for this review.
- Six writers racing with STORE, CLEAR and rolled-back CLEARs. The orders stored and the orders cleared added up.
- The limits of numbers, texts, ids and lines; names that are command words; GET, TRACE and CONNECT as a connection's first line; a script cut off in mid-line; a hang-up during a CLEAR; two silent minutes in a transaction.
- CLEAR of a million records with 200 sessions inside the chain (21 s), of records in 250 chain types, and of long sort keys. It took 1.3 to 1.6 times as long as an ERASE ALL, where I timed both.
- CLEAR on servers of 16 to 256 MB, up to full, with readers beside it, in a transaction, and again and again. No reader was cut off, and no memory leaked.

### Bugs
**1. For up to a second after a CLEAR gets `ERR full`, a server that has room refuses other commands as full.**
- Input: with `STET_MEMORY=64MB`, A sends the eleven lines that the CLEAR ticket's cases begin with, and then `STORE order no=N` with N = 100 + i × 7919 mod 1000003, for i from 0 to 66,999. A sends `CLEAR order`, and gets `ERR full`. B at once sends `SAVEPOINT t`, and A sends `STORE order no=1`.
- Right answer: `OK` for both, as they get without the CLEAR. README.md says that a refused command changes nothing, and NOTES.md has these commands refused once *data* fills 70% of the limit. There's room for 5,155 more orders.
- What it did: both got `ERR full`, which stops B's session, so B's whole script would be refused. The STORE worked 0.7 to 0.8 s later. B's SAVEPOINT was refused in all six runs, with 67,000, 69,000 and 71,000 orders. Afterward there was room for about 150 fewer orders, or 1,400 fewer records of 50,000 where each was in two sorted chains.

### For the owner to decide
README.md or NOTES.md names each of these gaps, but they could hurt a user.
1. **CLEAR can run out of memory well before the server is full.** A 64 MB server holds 170,000 small records in one ORDER LAST chain. With 119,000, CLEAR got `ERR full`, though ERASE ALL of their owner worked. With 136,000 neither did. On a full server, even the CLEAR of a single record was refused, since it owned 170,000 optional members.
2. **A large CLEAR gets other writers `ERR busy`.** README.md's "a few seconds for 100,000" is for one chain type. It took 8 s with the records in five unsorted chain types, and 28 s in five sorted ones, on a busy machine. There, clearing just their one owner took 17 s.
3. **Two types that own each other as mandatory members can't be cleared.** With a department that has an employee and is managed by that employee, `CLEAR emp` and `CLEAR dept` both get `ERR mandatory`. The way out, ERASE PERMANENT, takes both. This is NOTES.md's open question.
4. **A search from a gap can miss a member that's there.** A is on 30 in a chain of 10, 30, 50. B erases 30 and stores 40. A's `FIND NEXT WITHIN orders USING no=40` gets `ERR not_found`. The owner has accepted this for plain steps.
5. **A refused SAVEPOINT inside a transaction protects nothing.** `SAVEPOINT a`, `SAVEPOINT 1`, `CLEAR order`, `ROLLBACK TO 1` and `COMMIT`, sent as one script, erase every order for good. An earlier ticket asked for the transaction to go on, but CLEAR makes the slip cost more.
6. **Positions can use up a full server's memory.** On a full 64 MB server, the 91st session with the trace on and a position in 250 chain types was closed with no reply.

## 2027-01-07, a second look (ff58b39)
Two bugs, one in memory and one in a time limit. I found no wrong record or position, lost commit, or panic. The review above compared commands with a model, so this one looked at connections, time and the reuse of memory.

### What I tried, in the built server
- Refilling servers of 64 MB to 1 GB after CLEAR, ERASE, ROLLBACK and a hang-up, with records of the same size and of another. For the mixed loads, I compared with a server that never held the erased records.
- Clients that pause in a transaction: between lines, in mid-line, and with replies unread. One that was silent between lines for 58 minutes could still commit, and an idle one was closed at the hour.
- Scripts of up to 900,000 lines that are sent whole before any reply is read.
- A client that closes its sending side while it waits its turn, 20,000 connections that hang up or reset after sending a SAVEPOINT and a STORE, SIGTERM with a transaction open and a writer waiting, a restart on the same port, and a port that's in use.
- HTTP requests, texts that look like HTTP or like a reply, a byte order mark, odd white space, and 200,000 lines behind an unknown command.
- Forty writers that add to one counter in transactions, some of which roll back or hang up during an ERASE ALL. The counter equaled the 7,108 commits.
- 5,000 sessions in one chain while every other member was erased, ERASE ALL and SELECTIVE through a million levels of owners (12 s each), small cascades under 1,000 savepoints, and a reader beside 30 searches that each walk 300,000 members (it waited 0.2 s at most).

### Bugs
**1. After CLEAR or ERASE, a server that's mostly empty can still say `ERR full`.** It happens when the erased records were stored in between records that stay, and the new ones are of another size.
- Input: with `STET_MEMORY=64MB`, send these definitions.

      DEFINE RECORD customer name:TEXT
      DEFINE RECORD order note:TEXT
      DEFINE RECORD doc body:TEXT
      DEFINE CHAIN orders OWNER customer MEMBER order MANDATORY AUTOMATIC ORDER LAST

  Then, 9,000 times, store a customer and three orders, each with a text of 1,000 bytes. Send `CLEAR order`, which gets `OK 27000`. Then store docs with a text of 3,000 bytes until one is refused.
- Right answer: about 11,100 docs fit, as they do on a server that has the same customers and never had the orders. NOTES.md says that erased records take memory until their ERASE or CLEAR is committed, and that `ERR full` comes once data fills 70% of the limit. Making way for the next test while keeping the customers is what CLEAR is for.
- What it did: `ERR full` after about 1,350 docs, with 13 MB of text stored, where the other server took 42 MB. Another session's SAVEPOINT was refused too. A minute of retries only raised the total to about 1,500, in each of three runs. Erasing the orders one by one gave 1,564. The room came back once the docs and the customers were cleared too.
- Other sizes, with nine orders to a customer, are in the table. Where the new records were the same size as the erased ones, nearly all the room was there.

  | Memory | Customers | Docs before the first `ERR full` | With retries | If it never had the orders |
  |-|-|-|-|-|
  | 64 MB | 3,500 | 6,966 | 6,966 | 13,094 |
  | 256 MB | 14,000 | 9,190 | 28,458 | 52,681 |
  | 1 GB | 56,000 | 32,805 | 114,536 | 211,003 |

  On the larger two, the first refusal was also a passing one: most of the retries' gain came 2 s and 5 s later. Unlike in the earlier review's bug, the CLEAR had succeeded.

**2. A client that pauses for a minute in mid-line is cut off, and loses its transaction.**
- Input: after `DEFINE RECORD order no:NUMBER KEY no`, send `SAVEPOINT t`, `STORE order no=1`, and then `STORE order n` with no line end. Wait 70 s, and send the rest, `o=2`, and `COMMIT`. A client with buffered output stops like this at a breakpoint: I saw the same with the first 4,096 bytes of a script of 300 STOREs.
- Right answer: both orders are committed, as they are after a pause of 50 s. NOTES.md says that a transaction may be silent for an hour, since its client may be stopped in a debugger. README.md's limits name only that hour.
- What it did: it closed the connection after 60 s with no `ERR` line, and rolled back.

### For the owner to decide
1. **A client that leaves many replies unread for a minute is cut off too.** This is the server library's way of holding off callers, but README.md and NOTES.md don't mention it, and it's at odds with the hour for a debugger. A pause of 90 s lost the transaction with 15,000 `FIND NEXT` replies unread, or one record of 1 MB. With 10,000, or 400 KB, it didn't. A loader that writes its whole script before it reads meets the same limit: 200,000 STOREs worked, but 300,000 hung for a minute and were reset, with the first 28,762 committed.
2. **`ERR busy` in a script can file a member under the wrong owner.** A is on customer 1, and sends `STORE customer no=2` and `STORE order no=20` together, while B holds a transaction for six seconds. The first gets `ERR busy`. The second gets `OK`, and the order is committed as customer 1's. Each reply follows the rules, and a SAVEPOINT in front of the script would have stopped it.
3. **A queue's reader can miss a newcomer that sorts after its gap.** A is on 30 in a sorted chain of 10, 30. B erases 30, changes 10 to 40, and stores 35. A's `FIND NEXT` gets `ERR end`. NOTES.md says that NEXT finds a newcomer that sorts after the member that left, as 35 does. But 35 is also in front of the member before the gap, and README.md says that NEXT never goes back. The two rules disagree here.
