# Client Account Recovery Chains

This is an HTTP service for an agency whose assistants open online accounts for its clients. Staff
record which phones and mailboxes can recover each account, and never a password. When someone leaves
or a phone is lost, the service gives a manager an ordered list of steps that keeps every client from
being locked out.

## Words
- An **owner** is one client, or the agency itself. The agency owns whatever may serve several clients,
  such as a shared mailbox or an assistant's phone.
- A **device** is a thing that someone holds, such as a phone or a security key. A **personal** one is
  its holder's own, and leaves with them. Record an assistant's private mailbox as one of those.
- A **method** is one way to recover an account. It needs one device or other account, or two together.
- A member of staff is an **assistant** or a **manager**, and all of them see all clients. The **admin**
  is the manager with the id 1, who signs in only with the setting `ADMIN_TOKEN` and can't leave.
- A person's status is `active`, `leaving` once they've given notice, or `left`. A **leaver** has either
  of the last two, and anyone else is **staying**. A device is staying if it isn't lost and no leaver
  holds it, even if it's an assistant's personal phone.
- An account's **standing** is **safe** if a chain of methods leads to it from devices that are staying.
  It's **at risk** if it can only be regained with the help of someone who's leaving, and otherwise it's
  **locked out**.

## Running it
You need an empty database on Postgres 14 or later. The server creates its tables, and listens on `HOST`
and `PORT`, which are 127.0.0.1 and 8080 unless you set them. List any public names for it in `HOSTS`.

    stet build
    export ADMIN_TOKEN=$(openssl rand -hex 16)
    DATABASE_URL=postgres://localhost/recovery tmp/main &

## A handover, from start to finish
Run these commands in the same shell, once the server has started. They need curl 7.82 or later. Each
`#>` comment shows the reply, in which the spacing and the token will differ.

```sh
api() {
  curl -s -X "$1" "127.0.0.1:${PORT:-8080}$2" -H "Authorization: Bearer $ADMIN_TOKEN" --json "$3"
  echo
}
```

**1. Record how things stand.** Ann is an assistant. Her own phone recovers the mailbox of a client
called Acme, and that mailbox recovers their shop. Devices and accounts share one series of ids.

```sh
api POST /staff '{"name": "Ann", "role": "assistant"}'  #> {"id": 2, "token": "…"}
api POST /clients '{"name": "Acme"}'                    #> {"id": 1}
api POST /agency/devices '{"name": "Ann mobile", "kind": "phone", "holder": {"staff": 2}, "is_personal": true}'
#> {"id": 1}
api POST /clients/1/devices '{"name": "Acme mobile", "kind": "phone", "holder": "client"}'
#> {"id": 2}
api POST /clients/1/accounts '{"name": "Mailbox"}'      #> {"id": 3}
api POST /clients/1/accounts '{"name": "Shop"}'         #> {"id": 4}
api POST /accounts/3/methods '{"needs": [1]}'           #> {"id": 1}
api POST /accounts/4/methods '{"needs": [3]}'           #> {"id": 2}
```

**2. Record Ann's notice, and see whom it affects.** Each owner has one list, which covers all leavers
and lost devices together, and any account that never had a way in. The overview counts what's on each.
If the agency's list has steps, do those first, since they can shorten the clients' lists.

```sh
api PUT /staff/2/status '{"status": "leaving"}'
api GET /handovers
#> {"agency": {"at_risk": 0, "locked_out": 0, "steps": 0, "still_open": 0},
#>  "clients": [{"id": 1, "name": "Acme", "counts": {"at_risk": 2, "locked_out": 0, "steps": 2, "still_open": 0}}]}
api GET /clients/1/handover
#> {"at_risk": [{"id": 3, "name": "Mailbox"}, {"id": 4, "name": "Shop"}], "locked_out": [], "still_open": [],
#>  "steps": [
#>   {"action": "add_method", "account_id": 3, "device_id": 2,
#>    "instruction": "Sign in to ‘Mailbox’, and add recovery by ‘Acme mobile’."},
#>   {"action": "remove_method", "account_id": 3, "method_id": 1,
#>    "instruction": "Sign in to ‘Mailbox’, and remove recovery by the agency's ‘Ann mobile’."}]}
```

**3. Do the steps in order, and record each one.** The shop needs no step, because it's safe once the
mailbox is.

```sh
api POST /accounts/3/methods '{"needs": [2]}'           #> {"id": 3}
api DELETE /methods/1
```

**4. Check that the list is empty, and record that Ann has left.** That also ends her token.

```sh
api GET /clients/1/handover  #> {"at_risk": [], "locked_out": [], "still_open": [], "steps": []}
api PUT /staff/2/status '{"status": "left"}'
```

A list is worked out whenever it's asked for, so fetch it again if anything else has changed. It never
asks for a personal device, or gives a client one of the agency's. These are all of its actions.

| `action` | What to do | How to record it |
|-|-|-|
| `hand_over` | Get a device back from someone who's leaving. | Patch the device's `holder`. |
| `get_phone` | Get a phone for the owner. | Add the device. |
| `add_method` | Sign in, and add recovery by that phone or the one that's named. | Add the method. |
| `reclaim` | Ask the provider to restore the account, and then add the phone. | Add the method. |
| `remove_method` | Sign in, and remove an old way in. | Delete the method. |

A client's steps can't change the agency's accounts. So `still_open` has the client's accounts that a
leaver, or whoever finds a lost device, could still reach through one of those once the steps are done.
The agency's list closes them. A client is finished when their list has no steps and nothing still open.

## Other jobs
**Finding weak points.** `GET /clients/1/weak-points` lists each person and device whose loss alone would
cost that client a safe account. Before her notice, it would have listed Ann and her phone.

**Rehearsing.** A list, the overview and the weak points can each suppose that something has happened,
as in `GET /clients/1/handover?leaving=2&lost=1,2`. The parameters `leaving` and `left` name staff, and
`lost` names devices. Nothing is recorded, and the reply repeats them as `supposing`. You can follow a
rehearsed list at once. Send the same parameters with each page of the overview.

**Moving an account.** A manager can give an account to another owner, and it keeps its id, name, methods
and standing. Accounts move one at a time, and devices never do. A client's things may only recover that
client's accounts, so move a chain between clients by way of the agency. To move an account that only its
client's own phone recovers, and keep it safe:
1. Add a method by something of the agency's that's safe, such as an office phone.
2. Remove the method that needs the client's phone, and move the account.
3. Add a method by the new owner's phone, and remove the one from the first step.

If the old method never really worked, write it off instead. The account is then locked out until it's
given another.

**Upgrading.** Stop an older build before you start this one. A build from before the service recorded
who issues each token won't start on that database again. Its tokens count as issued by the admin, so
they outlast the managers who really issued them. Replace each of those once, using the admin's token.

## Routes
Every route but `GET /healthz` takes a bearer token. `OWNER` stands for `/clients/:id` or `/agency`. A
refusal is `{"error": "…"}`, often with a `code`. A write that adds a record can be retried under an
`Idempotency-Key` header. NOTES.md has the finer rules, such as those on names, quotas and moves.

| Route | Who | What it takes or does |
|-|-|-|
| `GET /staff`, `GET /clients` | staff | Gives pages of up to 100. Pass a reply's `next` as `?after=`. A person's `has_token` says whether they can sign in. |
| `POST /staff` | managers | Takes a `name`, and the `role` `assistant` or `manager`. Shows their token once. |
| `PUT /staff/:id/status` | managers | Takes a `status`. `left` ends their token, and any that they issued, directly or not. |
| `POST /staff/:id/token` | managers | Replaces their token. |
| `POST /clients` | managers | Takes a `name`. |
| `GET OWNER/devices` | staff | Lists the devices and their holders. |
| `POST OWNER/devices` | staff | Takes a `name`, a `kind` (`phone`, `security_key`, `backup_codes` or `other`), a `holder` (`"client"` or `{"staff": id}`), and optionally `is_personal` and `is_lost`. |
| `PATCH /devices/:id` | staff | Takes any of those, as in `{"is_lost": true}`. |
| `DELETE /devices/:id` | staff | Is refused while a method needs the device. |
| `GET OWNER/accounts` | staff | Lists the accounts, each with its methods and its `standing`. |
| `POST OWNER/accounts`, `PATCH /accounts/:id` | staff | Takes a `name`. |
| `PUT /accounts/:id/owner` | managers | Moves the account to an `owner`, which is `"agency"` or `{"client": id}`. |
| `DELETE /accounts/:id` | managers | Deletes its own methods too. Is refused while a method needs the account. |
| `POST /accounts/:id/methods` | staff | Takes `needs`, which has the ids of one or two devices or accounts. |
| `DELETE /methods/:id` | staff | Gets 409 `last_way_in` if an account would be less safe. An assistant also gets that unless the method's account is safe without it. |
| `POST /methods/:id/write-off` | managers | Deletes a method that doesn't really work, even the last. |
| `GET OWNER/handover` | managers | Gives the owner's list. |
| `GET OWNER/weak-points` | managers | Gives the weak points, as `people` and `devices`. |
| `GET /handovers` | managers | Gives the overview, in pages. |

Someone who's leaving can read as before, add devices, accounts and methods, and report a loss by a patch
of just `{"is_lost": true}`. Any other write of theirs gets 403, whatever their role, until they're marked
`active` again. So someone who's staying has to record the steps that hand over or remove.

## Limits
- What a leaver adds is taken on trust, so a method that doesn't really work can make an account look
  safe. And other people's tokens that they know, such as those that they issued, work until they've left.
- Replacing a manager's stolen token doesn't end the tokens that were issued with it. Marking that manager
  `left` does.
- A role can't be changed, and two members of staff can have one name. So someone who's added again has
  two records, and each has to be marked `left`.

## What's proved, and what's only tested
`stet prove` checks the proofs, and `stet test --scripts` runs the tests, including the example above.

### Proved
These hold for any records, once they've been loaded.
- **Standings.** Each of an owner's accounts is listed with exactly the standing that its chains give it.
  A method that needs two things counts only with both, and accounts that can only recover one another
  are never regained. A list's `at_risk` and `locked_out` have exactly the accounts of that standing.
- **Removals.** `DELETE /methods/:id` deletes a method only if its owner loses nothing by that, either
  today or once the leavers have gone. For an assistant, its account also has to be safe without it.
  What the agency can spare, each client can too.
- **Following a list.** No step loses anything that the owner could regain before it, and once every
  step has succeeded, all of their accounts are safe. For a client, that holds however their list and
  the agency's are interleaved. A step signs in only to an account that can be entered by then, asks a
  provider only for one that can't, and adds only a phone that the owner has by then.
- **Shutting leavers out.** A list hands over exactly the owner's devices that someone who's leaving
  holds, unless they're lost or personal. It removes exactly those of the owner's methods that need a
  lost device, one that a leaver keeps or, for a client, an agency account that isn't safe. Each goes
  only once its account is safe. Afterward none of the owner's methods needs such a device.
- **What's still open.** `still_open` has exactly the owner's accounts that the remaining methods would
  recover from lost devices and those that leavers keep. If a list has no steps and nothing still open,
  none of its owner's accounts can be recovered from leavers' devices and lost ones alone.
- **Replies.** A list's actions and ids are those of the proved steps, and the overview's counts are exact.
- **Rehearsals.** A rehearsal supposes what it's given and nothing else, and that never improves
  anything. No step of a rehearsed list loses a real way in, whether all, some or none of it has
  happened. Nor does a step of the agency's harm a client, when both lists suppose the same.
- **Weak points.** A device, or a person other than the admin, is listed exactly when one of the owner's
  accounts is safe and wouldn't be after that loss alone. Its `count` is exact, and `accounts` has the
  ids of 20 of those accounts, or of all if there are fewer.

### What the proofs take on trust
- They don't cover reading a request, running SQL or sending a reply. So they assume that all of the
  right owner's rows were loaded, that a route supposes what its query names, and that its answer is
  sent unchanged. They don't rule out a request that crashes or runs out of time.
- They rely on the database for these: ids start at 1 and are never shared, a device has no methods,
  staff hold each of the agency's devices, and a client's things recover only that client's accounts.
- They assume that a provider grants a reclaim, that nothing else changes during a list, and that a
  leaver keeps nothing of a device that's been handed over. Nothing records whether backup codes were
  then replaced.

The database also checks, on every write, that a personal device is the agency's, that no device changes
owner, and that nobody is marked `left` while their token, or one recorded as known to them, still works.

### Only tested
- **The whole path through the routes and SQL.** Random histories have to get the same answers as a plain
  model of the agency. They also check that the server accepts each step of a list, that the lists are
  then empty, and that a rehearsal changes nothing and gives the real event's reply.
- **Who may do what.** Every route is tried by someone who has left and by an assistant, and every write
  by someone who's leaving. Random histories try each token against a model of who knew it.
- **That writes take turns.** It's proved only that a lock is asked for before a caller is let in, and
  that weak points check their caller again. The tests race removals, moves, names, notices and tokens.
- **Names, quotas and moves,** and which queries a rehearsal refuses.
- **The rest of a reply.** That covers a step's words, the order of lists and of weak points, that no
  step or weak point is repeated, that only the agency's devices count toward `still_open`, and that a
  list's new methods add nothing to it.
- **Secrets.** A write that reads a body refuses a `password` in it, and no password or token reaches the
  database or the log.
- **Size and speed.** The built server is run at the quotas, with twelve of each large read at once.
