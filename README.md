# Client Account Recovery Chains

An HTTP service on Postgres that follows which accounts are used to recover which others, so that
an assistant's departure never locks a client out.

Staff record accounts, devices, who holds each device, and the methods that link them. No passwords
are recorded. Each account is then **safe**, **at risk** (it can only be regained with the help of
someone who's leaving) or **locked out**, and managers get an ordered list of steps that puts it right.
They can also find the weak points, and rehearse a handover, before anyone gives notice.

## Running it
Build it with `stet build`, and give it an empty database on Postgres 14 or later. It creates its
tables, and listens on `HOST` and `PORT` (127.0.0.1:8080). `HOSTS` lists any public names that it has.

    export ADMIN_TOKEN=$(openssl rand -hex 16)
    DATABASE_URL=postgres://localhost/recovery tmp/main &

Here Ann's own phone recovers a client's mailbox, which recovers their shop.

    api() { curl -sX "$1" "127.0.0.1:8080$2" -H "Authorization: Bearer $ADMIN_TOKEN" --json "$3"; echo; }
    api POST /staff '{"name": "Ann", "role": "assistant"}'
    api POST /clients '{"name": "Acme"}'
    api POST /agency/devices '{"name": "Ann mobile", "kind": "phone", "holder": {"staff": 2}, "is_personal": true}'
    api POST /clients/1/devices '{"name": "Acme mobile", "kind": "phone", "holder": "client"}'
    api POST /clients/1/accounts '{"name": "Mailbox"}'
    api POST /clients/1/accounts '{"name": "Shop"}'
    api POST /accounts/3/methods '{"needs": [1]}'
    api POST /accounts/4/methods '{"needs": [3]}'

### Finding a weak point, and rehearsing it
Both accounts are safe, but they hang on one person and one phone.

    api GET /clients/1/weak-points

```json
{"people": [{"id": 2, "name": "Ann", "count": 2, "accounts": [{"id": 3, "name": "Mailbox"}, {"id": 4, "name": "Shop"}]}],
 "devices": [{"id": 1, "name": "Ann mobile", "owner": "agency", "count": 2, "accounts": [{"id": 3, "name": "Mailbox"}, {"id": 4, "name": "Shop"}]}]}
```

`count` is how many of the owner's safe accounts that loss alone would cost, and `accounts` has the
first 20. The highest count comes first, and then the lower id. Now ask what her notice would mean.

    api GET '/clients/1/handover?leaving=2'

```json
{"at_risk": [{"id": 3, "name": "Mailbox"}, {"id": 4, "name": "Shop"}],
 "locked_out": [],
 "still_open": [],
 "steps": [
  {"action": "add_method", "instruction": "Sign in to ‘Mailbox’, and add recovery by ‘Acme mobile’.", "account_id": 3, "device_id": 2},
  {"action": "remove_method", "instruction": "Sign in to ‘Mailbox’, and remove recovery by the agency's ‘Ann mobile’.", "account_id": 3, "method_id": 1}],
 "supposing": {"leaving": [2], "left": [], "lost": []}}
```

That records nothing, and its steps can be done now. A list, the overview and the weak points all take
`leaving` and `left`, which name staff, and `lost`, which names devices. Each is 1 to 100 ids, as in
`?left=2&lost=1,2`. A bad or unknown id, the admin, and a parameter that's repeated or that the route
doesn't take all get 400. Send the same ones with each page of the overview.

### Handing over
Once she really gives notice, the plain list is that same one, without `supposing`.

    api PUT /staff/2/status '{"status": "leaving"}'
    api GET /clients/1/handover

Do the steps in order, and record each through the routes below. A list is worked out from the
records whenever it's asked for, so fetch it again after anything else has changed. The other actions
are `hand_over` (a device), `get_phone`, and `reclaim` (an account, from its provider). Do the
agency's list first, since that can shorten the clients'.

An `add_method` or `reclaim` step names one phone. If its account has any method that needs two things,
the step ends by saying to pair the phone with a second if you can.

A client's steps can't change the agency's accounts. So `still_open` has the client's accounts that a
leaver, or whoever finds a lost device, could still reach through one of those once the steps are done.
The agency's list closes them. A client is finished when their list has no steps and nothing still open.

### Someone who's leaving
They can read as before, add devices, accounts and methods, and report a loss by a patch of just
`{"is_lost": true}`. Every other write of theirs gets 403 and changes nothing, whatever their role, so
someone who's staying records the steps that hand over or remove. Marking them `active` gives their
rights back.

That has two limits. What they add is taken on trust, so a method that doesn't really work can make an
account look safe. And other people's tokens that they know, such as those that they issued, work until
they've left.

### Moving an account
If the mailbox is really the agency's, a manager can move it. It keeps its id, name, methods and
standing, and from then on is in the new owner's lists, counts and quotas.

    api PUT /accounts/3/owner '{"owner": "agency"}'

A move that can't be made gets 409, and changes nothing. Its `code` says why, and for the first two its
`error` names a method that's in the way.

| `code` | Why |
|-|-|
| `bad_need` | One of its methods needs a device or an account of the client that it would leave |
| `in_use` | It would go to a client, but helps to recover another client's account or the agency's |
| `quota` | The new owner has no room for it, or for its methods |
| `name_taken` | The new owner has a device or an account whose name clashes with it (see Routes) |

Accounts move one at a time, and devices never do. To move a chain between clients, go through the
agency. Here the shop could now go to another client, and then the mailbox could follow it.

An account that only its client's own phone recovers gets `bad_need`. To move it and keep it safe:
1. Add and record a method by something of the agency's that's safe, such as an office phone.
2. Remove the method that needs the client's phone.
3. Move the account.
4. Add a method by the new owner's phone, and remove the one from the first step.

If the old method never really worked, write it off instead, and then move the account. It's locked out
until it's given another.

### Upgrading
Stop an older build before you start this one. One from before the service recorded issuers won't start
on that database again.

A token that was stored before the service recorded issuers counts as issued by the admin, so it
outlasts the manager who really issued it. **Replace each of those once,** using the admin's token.

## Routes
Each takes a bearer token, apart from `GET /healthz`. `OWNER` is `/clients/:id`, or `/agency` for
things that may serve several clients, such as a shared mailbox or an assistant's phone. Someone who's
leaving may use only the reads and the few writes that are given above.

| Route | Who | What it takes or does |
|-|-|-|
| `GET /staff`, `GET /clients` | staff | Pages of up to 100. Pass a reply's `next` as `?after=`. Each person's `has_token` says whether they can sign in |
| `POST /staff` | managers | `name`, and `role`: `assistant` or `manager`. Shows their token once |
| `PUT /staff/:id/status` | managers | `status`: `active`, `leaving` or `left`. `left` ends their token, and every token known to them (NOTES.md) |
| `POST /staff/:id/token` | managers | Replaces their token |
| `POST /clients` | managers | `name` |
| `GET OWNER/devices` | staff | The devices and their holders |
| `POST OWNER/devices` | staff | `name`; `kind`: `phone`, `security_key`, `backup_codes` or `other`; `holder`: `"client"` or `{"staff": id}`; and optionally `is_personal` and `is_lost` |
| `PATCH /devices/:id` | staff | Any of those, as in `{"is_lost": true}` |
| `DELETE /devices/:id` | staff | Refused while a method needs it |
| `GET OWNER/accounts` | staff | Each with its methods and its `standing` |
| `POST OWNER/accounts`, `PATCH /accounts/:id` | staff | `name` |
| `PUT /accounts/:id/owner` | managers | `owner`: `"agency"` or `{"client": id}`. Moves the account with its methods |
| `DELETE /accounts/:id` | managers | Deletes its own methods too. Refused while a method needs it |
| `POST /accounts/:id/methods` | staff | `needs`: the ids of one or two devices or accounts |
| `DELETE /methods/:id` | staff | 409 `last_way_in` if an account would be less safe. An assistant also gets that unless the method's account is safe without it |
| `POST /methods/:id/write-off` | managers | Deletes a method that doesn't really work, even the last |
| `GET OWNER/handover` | managers | What's at risk or locked out, the steps, and what's still open after them |
| `GET OWNER/weak-points` | managers | Each person and device whose loss alone would cost the owner a safe account |
| `GET /handovers` | managers | Counts of `at_risk`, `locked_out`, `steps` and `still_open` for the agency and each client, in pages |

A refusal is `{"error": "…"}`, often with a `code`. A write that adds a record can be retried under an
`Idempotency-Key` header.

A name gets 400 if it begins or ends with white space, or holds a control character. Adding, renaming or
moving gets 409 if the name would clash with that of another of the owner's devices or accounts. Two
names clash if they're the same in capitals by Unicode's default rules, as ‘Straße’ and ‘STRASSE’ are, or
the same in lower case by the database's. Accents count, so ‘Résumé’ can stand beside ‘Resume’.

Names that are already stored keep working, even two that clash. Other look-alikes aren't caught, such
as two spellings of ‘École’ or a name with a zero-width space, and then only a step's ids tell them apart.

## What's proved, and what's tested
### Proved
An *owner* is a client or the agency. A device is *staying* if it isn't lost, and its holder isn't
leaving and hasn't left. So an active assistant's personal phone is enough to make an account safe.

Chains and standings, for any records (src/chains.stet, src/records.stet):
- An account is safe exactly when a chain of methods leads to it from devices that are staying, and
  locked out exactly when none does even with the help of those who are leaving.
- A method that needs two things counts only with both, and accounts that can only recover one another
  are never regained.
- A method counts as a last way in exactly when the owner would lose something without it, either
  today or once the leavers have gone.
- The check on an assistant's removal passes exactly when the method's account is safe without it.

One owner's list, for any records (src/handover.stet):
- No step loses anything that the owner could regain before it, with the leavers' help or without. If
  every step succeeds, all of the owner's accounts end up safe.
- A step signs in only to an account that can be entered by then, and a provider is asked only for
  one that can't. A new method uses a phone that the owner has by then.
- It hands over exactly the owner's devices that someone who's leaving holds, unless they're lost or
  personal.
- It removes exactly those methods of the owner's accounts that need a lost device, one that a leaver
  keeps or, in a client's list, an agency account that isn't safe. Each goes only once its own account
  is safe.
- Afterward no method of the owner's accounts needs a lost device, or one that a leaver keeps.

The agency and a client together (src/two_lists.stet, src/records.stet):
- However their two lists are interleaved, no step of either takes anything from the client, and the
  client's accounts are all safe once their own list is done.
- If one of the agency's methods isn't a last way in for the agency, it isn't one for the client.

Working out an answer from the rows that were loaded (src/inventory.stet and the routes' modules):
- Each of the owner's accounts is listed with the standing that the rows give it. A list's `at_risk`
  and `locked_out` have exactly those accounts, and the overview counts them and the list's steps.
- A list's actions and ids are those of the proved plan. It never asks for a device that's lost,
  personal or another owner's.
- `still_open` has exactly the owner's accounts that the methods which the list leaves would recover
  from lost devices, and from leavers' that it doesn't hand over (src/still_open.stet). The overview
  counts those too.
- If a list has no steps and nothing still open, none of its owner's accounts can be recovered from
  leavers' devices and lost ones alone.
- `DELETE /methods/:id` deletes only after the check for a last way in has said no and, unless the
  caller is a manager, the check that the account is safe without the method has said yes.
- A lock is asked for before any caller is let in (src/access.stet). That writes then take turns is
  only tested.

Rehearsals (src/inventory.stet, src/rehearsed_lists.stet):
- A rehearsal treats the named devices as lost and the named people as leaving or left, and supposes
  nothing else. It never counts on a device that wouldn't count without it.
- No step of a rehearsed list loses anything that the owner could really regain, whether all, some or
  none of the events have happened. Nor does a step of the agency's take anything from a client, when
  both lists suppose the same.

Weak points, from the rows that were loaded (src/weak_points.stet, src/losses.stet):
- A device, or a person other than the admin, is listed exactly when one of the owner's accounts is
  safe and wouldn't be after that loss alone. The admin is never listed.
- Its `count` is exactly the number of those accounts, and `accounts` has the ids of 20 of them, or
  of all if there are fewer.
- A second check of the caller runs before the rows are loaded. Whom it refuses isn't proved.

### Where the proofs stop
- Nothing is proved about who may call a route, or about tokens, names, quotas or moves.
- The proofs don't cover reading a request, running SQL or sending the reply. So they take it that the
  right owner's rows were loaded, all of them, and that a client's include the agency's. They also take
  it that a route supposes what its query names, and sends each answer unchanged, for the right owner.
- They rely on the database for these: ids start at 1 and are never shared, a device has no methods,
  staff hold each of the agency's devices, and no client's thing recovers an agency account.
- A list only shuts a leaver out of the methods that need their device itself. What they can reach
  through an account of the agency's is reported in `still_open`, and waits for the agency's list.
- They take it that a leaver keeps nothing of a device that's been handed over. Nothing records
  whether backup codes were then replaced.
- They don't rule out a request that crashes or runs out of time.
- They take it that a provider grants a reclaim, and that nothing else changes during a list.

### Checked by the database on every write
A client's things recover only that client's accounts, only accounts have methods, a personal device
is the agency's, a device never changes owner, someone who has left has no token, and nobody is marked
as left while a token that's recorded as known to them still works (src/database.stet).

### Only tested
- The path from the routes through SQL. Random histories have to get the same refusals, standings,
  `still_open` and counts as a plain model of the whole agency (src/model.tests, src/mirror.tests).
- That an assistant's removal is accepted whenever its account is safe without the method. Random
  histories have one try each method.
- That the server accepts each step, with everyone's lists interleaved, that no step is repeated, and
  that the lists are then empty.
- That only the agency's devices count toward `still_open`, that a list's new methods add nothing to
  it, that it's in order, and that it's empty in the agency's own list.
- That no provider is asked for an account that the other steps would open, unless it's in a ring. The
  rest of a list's order has fixed examples.
- That a rehearsal's reply is the real event's, byte for byte, and that it changes nothing. Random
  histories rehearse on each route, and then record the events. Which queries are refused has examples.
- That the server accepts a rehearsed list's steps, while its events happen partway or not at all.
- The weak points' order, names and `owner`, and that none is listed twice. Random histories also lose
  each person and device in the model.
- That a move changes no method or standing, and that a refused one changes nothing. Random histories
  move accounts in the model too. The quotas have examples, on both sides of each limit.
- That a step's words name the things that its ids do, even where two owners use the same name.
- That exactly the steps which should say to pair the phone do. Random histories check each step.
- Which names are refused, and that backup codes are to be replaced. Random histories add, rename and
  move under names that clash, and three writes race for one name.
- Races: removals on one account or in a ring, and a slow removal beside each other kind of write.
  A move is raced with a new method, with a read, and with another move into the last place.
- Who knows each token, and that a departure ends exactly the leaver's own and those known to them.
  Random histories try every token against a plain model (src/tokens.tests), and a departure is raced
  with the issue of new ones.
- Who may call each route, and that someone who has left learns nothing from any of them.
- That someone who's leaving can only add and report a loss. Every route that writes is tried in both
  roles, and each change is raced with its sender's notice.
- That each write is refused if its token ends while its body is arriving, and that none is saved
  after the end of its token has been confirmed.
- That each write which reads a body refuses a `password` in it, and that no password or token reaches
  the database or the log.
- Lists, standings, rehearsals and moves at the quotas, on the built server, and that weak points then
  take under five seconds (test/largest.py). Many such requests at once share the cores, and take
  longer. Twelve of each large read at once get the answer that one gets alone.
