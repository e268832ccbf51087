# Client Account Recovery Chains

This is an HTTP service for an agency whose assistants open online accounts for its clients. Staff
record which phones and mailboxes can recover each account, and never a password. When someone leaves
or a phone is lost, the service gives a manager an ordered list of steps that keeps every client from
being locked out.

## Words
- An **owner** is one client, or the agency itself. The agency owns whatever may serve several clients,
  such as a shared mailbox or an assistant's phone.
- A **device** is a thing that someone holds, such as a phone or a security key. A **personal** one is
  its holder's own, and leaves with them. Record an assistant's private mailbox as one of those.
- A **method** is one way to recover an account. It needs one device or other account, or two together.
- A member of staff is an **assistant** or a **manager**, and all of them see all clients. The **admin**
  is the manager with the id 1, who signs in only with the setting `ADMIN_TOKEN` and can't leave.
- A person's status is `active`, `leaving` once they've given notice, or `left`. A **leaver** has either
  of the last two, and anyone else is **staying**. A device is staying if it isn't lost and no leaver
  holds it, even if it's an assistant's personal phone.
- An account's **standing** is **safe** if a chain of methods leads to it from devices that are staying.
  It's **at risk** if it can only be regained with the help of someone who's leaving, and otherwise it's
  **locked out**.

## Running it
You need an empty database on Postgres 14 or later. The server creates its tables, and listens on `HOST`
and `PORT`, which are 127.0.0.1 and 8080 unless you set them. List any public names for it in `HOSTS`.

    stet build
    export ADMIN_TOKEN=$(openssl rand -hex 16)
    DATABASE_URL=postgres://localhost/recovery tmp/main &

## A handover, from start to finish
Run these commands in the same shell, once the server has started. They need curl 7.82 or later. Each
`#>` comment shows the reply, in which the spacing and the token will differ.

```sh
api() {
  curl -s -X "$1" "127.0.0.1:${PORT:-8080}$2" -H "Authorization: Bearer $ADMIN_TOKEN" --json "$3"
  echo
}
```

**1. Record how things stand.** Ann is an assistant. Her own phone recovers the mailbox of a client
called Acme, and that mailbox recovers their shop. Devices and accounts share one series of ids.

```sh
api POST /staff '{"name": "Ann", "role": "assistant"}'  #> {"id": 2, "token": "…"}
api POST /clients '{"name": "Acme"}'                    #> {"id": 1}
api POST /agency/devices '{"name": "Ann mobile", "kind": "phone", "holder": {"staff": 2}, "is_personal": true}'
#> {"id": 1}
api POST /clients/1/devices '{"name": "Acme mobile", "kind": "phone", "holder": "client"}'
#> {"id": 2}
api POST /clients/1/accounts '{"name": "Mailbox"}'      #> {"id": 3}
api POST /clients/1/accounts '{"name": "Shop"}'         #> {"id": 4}
api POST /accounts/3/methods '{"needs": [1]}'           #> {"id": 1}
api POST /accounts/4/methods '{"needs": [3]}'           #> {"id": 2}
```

**2. Record Ann's notice, and see whom it affects.** Each owner has one list, which covers all leavers
and lost devices together, and any account that never had a way in. The overview counts what's on each.
If the agency's list has steps, do those first, since they can shorten the clients' lists.

```sh
api PUT /staff/2/status '{"status": "leaving"}'
api GET /handovers
#> {"agency": {"at_risk": 0, "locked_out": 0, "steps": 0, "still_open": 0},
#>  "clients": [{"id": 1, "name": "Acme", "counts": {"at_risk": 2, "locked_out": 0, "steps": 2, "still_open": 0}}]}
api GET /clients/1/handover
#> {"at_risk": [{"id": 3, "name": "Mailbox"}, {"id": 4, "name": "Shop"}], "locked_out": [], "still_open": [],
#>  "steps": [
#>   {"action": "add_method", "account_id": 3, "device_id": 2,
#>    "instruction": "Sign in to ‘Mailbox’, and add recovery by ‘Acme mobile’."},
#>   {"action": "remove_method", "account_id": 3, "method_id": 1,
#>    "instruction": "Sign in to ‘Mailbox’, and remove recovery by the agency's ‘Ann mobile’."}]}
```

**3. Do the steps in order, and record each one.** The shop needs no step, because it's safe once the
mailbox is.

```sh
api POST /accounts/3/methods '{"needs": [2]}'           #> {"id": 3}
api DELETE /methods/1
```

**4. Check that the list is empty, and record that Ann has left.** That also ends her token.

```sh
api GET /clients/1/handover  #> {"at_risk": [], "locked_out": [], "still_open": [], "steps": []}
api PUT /staff/2/status '{"status": "left"}'
```

A list is worked out whenever it's asked for, so fetch it again if anything else has changed. It never
asks for a personal device, or gives a client one of the agency's. These are all of its actions.

| `action` | What to do | How to record it |
|-|-|-|
| `hand_over` | Get a device back from someone who's leaving. | Patch the device's `holder`. |
| `get_phone` | Get a phone for the owner. | Add the device. |
| `add_method` | Sign in, and add recovery by that phone or the one that's named. | Add the method. |
| `reclaim` | Ask the provider to restore the account, and then add the phone. | Add the method. |
| `remove_method` | Sign in, and remove an old way in. | Delete the method. |

A client's steps can't change the agency's accounts. So `still_open` has the client's accounts that a
leaver, or whoever finds a lost device, could still reach through one of those once the steps are done.
The agency's list closes them. A client is finished when their list has no steps and nothing still open.

## Other jobs
**Finding weak points.** `GET /clients/1/weak-points` lists each person and device whose loss alone would
cost that client a safe account. Before her notice, it would have listed Ann and her phone.

**Rehearsing.** A list, the overview and the weak points can each suppose that something has happened,
as in `GET /clients/1/handover?leaving=2&lost=1,2`. The parameters `leaving` and `left` name staff, and
`lost` names devices. Nothing is recorded, and the reply repeats them as `supposing`. You can follow a
rehearsed list at once. Send the same parameters with each page of the overview.

**Moving an account.** A manager can give an account to another owner, and it keeps its id, name, methods
and standing. Accounts move one at a time, and devices never do. A client's things may only recover that
client's accounts, so move a chain between clients by way of the agency. To move an account that only its
client's own phone recovers, and keep it safe:
1. Add a method by something of the agency's that's safe, such as an office phone.
2. Remove the method that needs the client's phone, and move the account.
3. Add a method by the new owner's phone, and remove the one from the first step.

If the old method never really worked, write it off instead. The account is then locked out until it's
given another.

**Upgrading.** Stop an older build before you start this one. A build from before the service recorded
who issues each token won't start on that database again. Its tokens count as issued by the admin, so
they outlast the managers who really issued them. Replace each of those once, using the admin's token.

## Routes
Every route but `GET /healthz` takes a bearer token. `OWNER` stands for `/clients/:id` or `/agency`. A
refusal is `{"error": "…"}`, often with a `code`. A write that adds a record can be retried under an
`Idempotency-Key` header. NOTES.md has the finer rules, such as those on names, quotas and moves.

| Route | Who | What it takes or does |
|-|-|-|
| `GET /staff`, `GET /clients` | staff | Gives pages of up to 100. Pass a reply's `next` as `?after=`. A person's `has_token` says whether they can sign in. |
| `POST /staff` | managers | Takes a `name`, and the `role` `assistant` or `manager`. Shows their token once. |
| `PUT /staff/:id/status` | managers | Takes a `status`. `left` ends their token, and any that they issued, directly or not. |
| `POST /staff/:id/token` | managers | Replaces their token. |
| `POST /clients` | managers | Takes a `name`. |
| `GET OWNER/devices` | staff | Lists the devices and their holders. |
| `POST OWNER/devices` | staff | Takes a `name`, a `kind` (`phone`, `security_key`, `backup_codes` or `other`), a `holder` (`"client"` or `{"staff": id}`), and optionally `is_personal` and `is_lost`. |
| `PATCH /devices/:id` | staff | Takes any of those, as in `{"is_lost": true}`. |
| `DELETE /devices/:id` | staff | Is refused while a method needs the device. |
| `GET OWNER/accounts` | staff | Lists the accounts, each with its methods and its `standing`. |
| `POST OWNER/accounts`, `PATCH /accounts/:id` | staff | Takes a `name`. |
| `PUT /accounts/:id/owner` | managers | Moves the account to an `owner`, which is `"agency"` or `{"client": id}`. |
| `DELETE /accounts/:id` | managers | Deletes its own methods too. Is refused while a method needs the account. |
| `POST /accounts/:id/methods` | staff | Takes `needs`, which has the ids of one or two devices or accounts. |
| `DELETE /methods/:id` | staff | Gets 409 `last_way_in` if an account would be less safe. An assistant also gets that unless the method's account is safe without it. |
| `POST /methods/:id/write-off` | managers | Deletes a method that doesn't really work, even the last. |
| `GET OWNER/handover` | managers | Gives the owner's list. |
| `GET OWNER/weak-points` | managers | Gives the weak points, as `people` and `devices`. |
| `GET /handovers` | managers | Gives the overview, in pages. |

Someone who's leaving can read as before, add devices, accounts and methods, and report a loss by a patch
of just `{"is_lost": true}`. Any other write of theirs gets 403, whatever their role, until they're marked
`active` again. So someone who's staying has to record the steps that hand over or remove.

## Limits
- What a leaver adds is taken on trust, so a method that doesn't really work can make an account look
  safe. And other people's tokens that they know, such as those that they issued, work until they've left.
- Replacing a manager's stolen token doesn't end the tokens that were issued with it. Marking that manager
  `left` does.
- A role can't be changed, and two members of staff can have one name. So someone who's added again has
  two records, and each has to be marked `left`.

## What's proved, and what's tested
### Proved
Chains and standings, for any records (src/chains.stet, src/records.stet):
- An account is safe exactly when a chain of methods leads to it from devices that are staying, and
  locked out exactly when none does even with the help of those who are leaving.
- A method that needs two things counts only with both, and accounts that can only recover one another
  are never regained.
- A method counts as a last way in exactly when the owner would lose something without it, either
  today or once the leavers have gone.
- The check on an assistant's removal passes exactly when the method's account is safe without it.

One owner's list, for any records (src/handover.stet):
- No step loses anything that the owner could regain before it, with the leavers' help or without. If
  every step succeeds, all of the owner's accounts end up safe.
- A step signs in only to an account that can be entered by then, and a provider is asked only for
  one that can't. A new method uses a phone that the owner has by then.
- It hands over exactly the owner's devices that someone who's leaving holds, unless they're lost or
  personal.
- It removes exactly those methods of the owner's accounts that need a lost device, one that a leaver
  keeps or, in a client's list, an agency account that isn't safe. Each goes only once its own account
  is safe.
- Afterward no method of the owner's accounts needs a lost device, or one that a leaver keeps.

The agency and a client together (src/two_lists.stet, src/records.stet):
- However their two lists are interleaved, no step of either takes anything from the client, and the
  client's accounts are all safe once their own list is done.
- If one of the agency's methods isn't a last way in for the agency, it isn't one for the client.

Working out an answer from the rows that were loaded (src/inventory.stet and the routes' modules):
- Each of the owner's accounts is listed with the standing that the rows give it. A list's `at_risk`
  and `locked_out` have exactly those accounts, and the overview counts them and the list's steps.
- A list's actions and ids are those of the proved plan. It never asks for a device that's lost,
  personal or another owner's.
- `still_open` has exactly the owner's accounts that the methods which the list leaves would recover
  from lost devices, and from leavers' that it doesn't hand over (src/still_open.stet). The overview
  counts those too.
- If a list has no steps and nothing still open, none of its owner's accounts can be recovered from
  leavers' devices and lost ones alone.
- `DELETE /methods/:id` deletes only after the check for a last way in has said no and, unless the
  caller is a manager, the check that the account is safe without the method has said yes.
- A lock is asked for before any caller is let in (src/callers.stet). That writes then take turns is
  only tested.

Rehearsals (src/supposing.stet, src/rehearsed_lists.stet):
- A rehearsal treats the named devices as lost and the named people as leaving or left, and supposes
  nothing else. It never counts on a device that wouldn't count without it.
- No step of a rehearsed list loses anything that the owner could really regain, whether all, some or
  none of the events have happened. Nor does a step of the agency's take anything from a client, when
  both lists suppose the same.

Weak points, from the rows that were loaded (src/weak_points.stet, src/losses.stet):
- A device, or a person other than the admin, is listed exactly when one of the owner's accounts is
  safe and wouldn't be after that loss alone. The admin is never listed.
- Its `count` is exactly the number of those accounts, and `accounts` has the ids of 20 of them, or
  of all if there are fewer.
- A second check of the caller runs before the rows are loaded. Whom it refuses isn't proved.

### Where the proofs stop
- Nothing is proved about who may call a route, or about tokens, names, quotas or moves.
- The proofs don't cover reading a request, running SQL or sending the reply. So they take it that the
  right owner's rows were loaded, all of them, and that a client's include the agency's. They also take
  it that a route supposes what its query names, and sends each answer unchanged, for the right owner.
- They rely on the database for these: ids start at 1 and are never shared, a device has no methods,
  staff hold each of the agency's devices, and no client's thing recovers an agency account.
- A list only shuts a leaver out of the methods that need their device itself. What they can reach
  through an account of the agency's is reported in `still_open`, and waits for the agency's list.
- They take it that a leaver keeps nothing of a device that's been handed over. Nothing records
  whether backup codes were then replaced.
- They don't rule out a request that crashes or runs out of time.
- They take it that a provider grants a reclaim, and that nothing else changes during a list.

### Checked by the database on every write
A client's things recover only that client's accounts, only accounts have methods, a personal device
is the agency's, a device never changes owner, someone who has left has no token, and nobody is marked
as left while a token that's recorded as known to them still works (src/database.stet).

### Only tested
- The path from the routes through SQL. Random histories have to get the same refusals, standings,
  `still_open` and counts as a plain model of the whole agency (src/models).
- That an assistant's removal is accepted whenever its account is safe without the method. Random
  histories have one try each method.
- That the server accepts each step, with everyone's lists interleaved, that no step is repeated, and
  that the lists are then empty.
- That only the agency's devices count toward `still_open`, that a list's new methods add nothing to
  it, that it's in order, and that it's empty in the agency's own list.
- That no provider is asked for an account that the other steps would open, unless it's in a ring. The
  rest of a list's order has fixed examples.
- That a rehearsal's reply is the real event's, byte for byte, and that it changes nothing. Random
  histories rehearse on each route, and then record the events. Which queries are refused has examples.
- That the server accepts a rehearsed list's steps, while its events happen partway or not at all.
- The weak points' order, names and `owner`, and that none is listed twice. Random histories also lose
  each person and device in the model.
- That a move changes no method or standing, and that a refused one changes nothing. Random histories
  move accounts in the model too. The quotas have examples, on both sides of each limit.
- That a step's words name the things that its ids do, even where two owners use the same name.
- That exactly the steps which should say to pair the phone do. Random histories check each step.
- Which names are refused, and that backup codes are to be replaced. Random histories add, rename and
  move under names that clash, and three writes race for one name.
- Races: removals on one account or in a ring, and a slow removal beside each other kind of write.
  A move is raced with a new method, with a read, and with another move into the last place.
- Who knows each token, and that a departure ends exactly the leaver's own and those known to them.
  Random histories try every token against a plain model (src/models/tokens.tests), and a departure is raced
  with the issue of new ones.
- Who may call each route, and that someone who has left learns nothing from any of them.
- That someone who's leaving can only add and report a loss. Every route that writes is tried in both
  roles, and each change is raced with its sender's notice.
- That each write is refused if its token ends while its body is arriving, and that none is saved
  after the end of its token has been confirmed.
- That each write which reads a body refuses a `password` in it, and that no password or token reaches
  the database or the log.
- Lists, standings, rehearsals and moves at the quotas, on the built server, and that weak points then
  take under five seconds (test/largest.py). Many such requests at once share the cores, and take
  longer. Twelve of each large read at once get the answer that one gets alone.
