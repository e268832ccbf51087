# Reviews

## 2027-01-08, at a71d696
Two small bugs. I found no wrong standing or weak point, no step that loses a way in, and no lost data.

### What I tried
All on the built server, with Postgres 15 as `stet run` starts it.
- 757 random histories against a model of my own, with about 8,000 moves. Each then followed all three
  owners' lists, real or rehearsed, in a random interleaving.
- Malformed bodies, ids, queries and patches; odd names; strangers and assistants; retries under a key;
  and tokens issued through a manager who then left.
- Twelve callers moving, linking, removing and reading at once, on two copies of the server.
- Killing the server during a move of nearly 10,000 methods, which was saved whole or not at all, and
  opening a database that the first release wrote.
- The agency and 100 clients at their quotas. By itself the overview took 4.4 s, and weak points 0.8 s.

### Bugs
**1. Overviews that are asked for together get 500.**
- Input: 100 clients with no records, and the agency at its quotas, with 1,000 phones, 1,000 accounts
  and 10,000 random methods. Send several `GET /handovers` at once, on 4 cores.
- Right answer: 200 for each, if more slowly. It's within every limit, and takes 1.3 s alone. README.md
  says of requests at the quotas that many at once "share the cores, and take longer".
- What it did: 500, with "this needs more CPU time than a request's limit of 250 ms: ask for less at a
  time". That was 1 of 48 when sent four at a time, 7 of 72 at six, and 4 of 12 at twelve. It also
  happens with 2,000 agency methods and 50 accounts for each client: 4 of 60, at twelve.
- It needs a large agency, and changes no data. With `limit=10`, none of 60 failed.

**2. One owner can have the same name twice, in different cases.**
- Input: Acme has the account ‘Κώστας’, and Birch has the device ‘ΚΏΣΤΑΣ’, which is that name in
  capitals. Move the account to Birch.
- Right answer: 409 `name_taken`. The ticket and README.md say "in any case", and NOTES.md says
  "whatever their case". ‘École’ with ‘éCOLE’, and ‘Почта’ with ‘ПОЧТА’, do get 409.
- What it did: 204, and Birch has both. So did ‘Straße’ with ‘STRASSE’, and ‘ışık’ with ‘IŞIK’. Adding
  the account ‘ΟΔΟΣ’ to a client who has ‘οδος’ gets 201.
- The database's character type was C.UTF-8. I tried no other.

### For the owner to decide
Each of these looks deliberate, and I saw each happen.
- **Someone who's leaving can clear the warnings about themselves.** With the ticket's records and Ann
  `leaving`, her own token can send `PATCH /devices/1` with `{"holder": {"staff": 1}}`. Her personal
  phone is then the admin's, and the overview goes to all zeros while she still has it. She can also undo
  its loss, and a manager who's leaving can set themselves back to `active`. Should those need a manager
  who's staying?
- **An account that only its client's own phone recovers can't be moved** (NOTES.md's open question).
  The move gets 409 `bad_need`, deleting the method gets 409 `last_way_in`, and adding the right client's
  phone first gets 400. A manager has to write the method off, or first record one by something of the
  agency's. README.md's part on moving mentions neither.
- **A list can't be followed as written at a quota.** With 10,000 methods, its `add_method` step gets
  409 `quota`, and that account's `remove_method` then gets 409 `last_way_in`. The list doesn't warn of it.
- **Backup codes count as safe once they're handed over.** The words about replacing them leave the
  list as soon as the new holder is recorded, though the leaver's copy may still work.
- **Names that look the same are accepted,** such as ‘Mail’ with and without a zero-width space, or the
  two spellings of ‘Café’. So is a name that's just a zero-width space, and shows as nothing.

## 2027-01-08, at 8e6aa02
No new bug. The code hasn't changed since the review above, so its two bugs are still open.

### What I tried
All on the built server, with Postgres 15 as `stet run` starts it, and mostly where that review didn't look.
- 250 random agencies against a model of my own, fetching the lists again after every step, while people
  gave notice, left and came back, and devices were lost and found. In about 2,000 steps, each was accepted,
  shortened its list and lost no way in. Every agency ended safe, and shut to leavers and finders.
- A dump and restore, which changed no answer. Three copies starting together on an empty database, one
  copy frozen during a write, and writes held up past their time limit, which got 503.
- Filling the agency nearly to its quotas through the routes alone, and then moving and deleting an
  account with 9,990 methods. Each took under a second.
- A million methods over 100 clients, with the longest names, with 200 people supposed to go, and with
  every phone lost. One overview took at most 3.3 s. At one client's quotas, 40 lists, standings or
  removals at once got no 500.
- Escaped and oddly joined queries, paging, nulls and partial holders in a patch, a key reused for
  another request, and the commands in README.md as they're written.
- Not tried: a database with another locale or encoding, since the app's role can't create one.

### For the owner to decide
I saw each of these happen. Ids are those of the ticket's records.
- **Replacing a stolen token doesn't end those that were issued with it.** A thief uses a manager's token
  to add another manager. Once the stolen token is replaced it gets 401, but the new one still works,
  and `GET /staff` doesn't say who issued it. Marking the robbed manager `left` does end it. Should
  README.md say to do that after a theft?
- **An assistant can drop a last way in, though a write-off is for managers.** Ann gets 409 from
  `DELETE /methods/3`, and 403 from its write-off. She marks device 1 lost, deletes the method (204), and
  marks the device found. ‘Blog’ is then locked out with no methods, and no list says to remove her phone
  from it. Tidying up while a phone is mislaid would do the same.
- **A list turns two things into one without saying so.** ‘Bank’ needs ‘Ann mobile’ with Acme's security
  key. Her notice has it recovered by ‘Mobile’ alone, so whoever finds that phone needs no key. NOTES.md
  gives the rule, but the step has no warning.
- **A role can't be changed, so a promotion makes two people.** Ann is added again as a manager, and later
  that record is marked `left`. The overview shows all zeros, ‘Shop’ and ‘Blog’ stay safe by her personal
  phone, and her first token still works. Nothing warns that two members of staff have one name.
- **Nothing shows which tokens are from before issuers were recorded.** On the build at de7d5c8, Meg adds
  Bob. After the upgrade she's marked `left`, and the token that she saw still works. README.md says to
  replace each such token, but `GET /staff` can't show which are still to do.
- **Reads do wait once 14 writes are waiting,** though NOTES.md says that they don't wait for writes. With
  one write held up for 4 s by a row lock, `GET /clients` took 0.01 s beside 13 writes, and 3.2 s beside
  14. Beside 40 removals at the quotas, with nothing held up, it took about 1 s. No answer was wrong. That
  matches the library's limit on connections, so I don't count it as a bug, but NOTES.md promises more.
- **In a ring, the order of entry can cost an extra reclaim.** ‘Mail’ recovers ‘Shop’ and ‘Blog’, and
  needs both. If ‘Mail’ was entered last, the list asks providers for ‘Shop’ and ‘Mail’. If it was entered
  first, it asks for ‘Mail’ alone, which is enough. NOTES.md allows this.
