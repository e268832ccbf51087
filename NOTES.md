# Notes
README.md explains the words that these rules use.

## Rules that must always hold
1. Accounts that can only recover one another never count as safe.
2. A method that needs two things works only when both can be recovered.
3. When an assistant leaves or a phone is lost, every account that the client could no longer regain
   is reported, and no account that they still could.
4. No step of a handover list takes away the client's last way into any account. Nor does a step of a
   rehearsed list, whether or not the supposed events happen.
5. Once a handover list has been followed, the client can regain every account without the people
   who are leaving and the devices that are lost.
6. One client's way in never depends on another client's things.
7. No password is asked for or kept.
8. A token opens nothing once it's been replaced, or once its holder or anyone to whom it was known has
   left. It's *known to* the manager who issued it, by adding a person or replacing a token, and to
   everyone to whom the token on that request was known.
9. A client's list with no steps and an empty `still_open` means that none of their accounts can be
   recovered from leavers' devices and lost ones alone.
10. A rehearsal gives the answer that the real event would, and changes nothing.
11. A person or device is listed as a weak point exactly when losing that one alone would cost the
    owner a safe account, and its count is exact. The admin is never listed.
12. A move adds, drops and alters no method, changes no account's standing, and puts no owner over a
    quota. A refused one changes nothing.
13. Nobody who's leaving changes or deletes a record, except to report a loss.
14. After an assistant removes a method, its account is safe.
15. No request gives an owner two things whose names newly clash.

## Other rules
### Staff
- A departure ends no tokens but those in rule 8, which may include the caller's. Coming back revives
  none. Those who are signed out keep their status and devices, and can be given new tokens.
- A departure or a loss is always recorded, even if it locks a client out.
- A write that's closed to a leaver gets 403, even if its body is bad or its id unknown. But if they
  retry a device's patch that was saved before their notice, under the same `Idempotency-Key`, they get
  the first reply, and nothing is saved again.

### Records
- A name has 1 to 200 characters, no white space at either end and no control character, as Unicode
  defines those. Any other gets 400, though one that's already stored keeps working. Names are free
  text, so nothing stops someone from typing a secret into one.
- Two names *clash* if they're the same in capitals by Unicode's default rules, as ‘Straße’ and
  ‘STRASSE’ are, or the same in lower case by the database's. Accents count, and other look-alikes, such
  as two spellings of ‘École’, aren't caught. An add, a rename or a move that would make a clash gets
  409, with the code `name_taken` only for a move. A stored pair that clash keep working, and each may be
  sent its own name again, but only exactly.
- An account can't be one of its own method's needs, and a method is recorded only once.
- Each owner's quotas are 2,000 devices and accounts, and 10,000 methods. A list's steps get no room
  past those, so at a quota something has to be deleted first.
- A move gets 409 for the first of these that applies, and never for naming the account's present owner.
  Every method counts, even one that can't work or isn't needed, and the first two name one in `error`.
  - `bad_need`: one of the account's methods needs a thing of the client that it would leave.
  - `in_use`: it would go to a client, but helps to recover another client's account or the agency's.
  - `quota`: the new owner has no room for it, or for its own methods.
  - `name_taken`: its name would clash.

### Handover lists
- A list hands devices over first. It then secures the accounts that can be entered today and removes
  their old methods, and only then turns to those that have to be reclaimed.
- An account is secured before those that it recovers, which then need no step. A method that can't
  work, as when it needs a lost phone, doesn't count for that. Where accounts recover one another, a
  list isn't always the shortest there could be.
- A new method always uses one phone of the owner's. If its account has any method that needs two
  things, even one that can't work or that the list keeps, the step says to pair the phone with a second.
- A step that hands over backup codes also says to replace them, since the holder may have kept a copy.
- A device whose holder has left counts as lost, until it's given another holder.
- A client's list doesn't count on the agency's being done. It removes a method that needs something
  of the agency's which isn't safe yet.
- `still_open` starts only from the agency's devices, so in the agency's own list it's always empty.

### Rehearsals and weak points
- `leaving`, `left` and `lost` each take 1 to 100 ids in plain digits, counting repeats. A manager may
  name themselves, and another client's device makes no difference. A bad or unknown id, the admin and a
  repeated parameter get 400. So does a parameter that the route doesn't take, so that a misspelled one
  can't read as all clear. Routes that can't be rehearsed ignore one.
- Supposing never improves anything. Someone who has left, or is named in `left`, counts as left even
  if named in `leaving`.
- Weak points count only accounts that are safe now, which in a rehearsal means with those things
  supposed. A person's departure takes all that they hold together. A device can be a weak point whoever
  holds it, and the agency's can be a client's through any chain.
- A weak point's `count` is of all the accounts that it would cost, and `accounts` has the first 20. The
  highest count comes first, and then the lower id.

### Time
- Writes take turns. So an account that's shown as safe isn't lost to a removal that was under way, and
  once a notice or the end of a token has been confirmed, nothing that it forbids is saved.
- A read needs no turn, but any request needs a database connection. So it can wait behind many writes
  or overviews.
- An overview may take up to five minutes, and any other request 30 seconds. A request for weak points,
  by itself, is answered within five seconds, even with the client and the agency at their quotas.
