# Notes

## Rules that must always hold
1. Accounts that can only recover one another never count as safe.
2. A method that needs two things works only when both can be recovered.
3. When an assistant leaves or a phone is lost, every account that the client could no longer regain
   is reported, and no account that they still could.
4. No step of a handover list takes away the client's last way into any account.
5. Once a handover list has been followed, the client can regain every account without the people
   who are leaving and the devices that are lost.
6. One client's way in never depends on another client's things.
7. No password is asked for or kept. A token opens nothing once it's been replaced or its holder has
   left.
8. Once someone has left, no token that was known to them opens anything, through however many tokens
   it was issued.
9. A client's list with no steps and an empty `still_open` means that none of their accounts can be
   recovered from leavers' devices and lost ones alone.
10. A rehearsal gives the answer that the real event would, and changes nothing.
11. A person or device is listed as a weak point exactly when losing that one alone would cost the
    owner a safe account, and its count is exact. The admin can't leave, and so is never listed.
12. No step of a rehearsed list takes away a real last way in, whether or not the supposed events
    happen.
13. A move adds, drops and alters no method, and changes no account's standing.
14. A refused move changes nothing.
15. No move puts an owner over a quota.
16. Nobody who's leaving changes or deletes a record, except to report a loss.
17. After an assistant removes a method, its account is safe.
18. No request gives an owner two things whose names newly clash.

## Other rules
- A device that staying staff hold counts as the client's way in.
- All staff see all clients.
- A departure or a loss is always recorded, even if it locks a client out. Any member of staff may
  record a loss, and any who's staying may undo it.
- A write that's closed to someone who's leaving gets 403, even if its body is bad or its id unknown.
  But if they retry a device's patch that was saved before their notice, under the same
  `Idempotency-Key`, they get the first reply, and nothing is saved again.
- Each client has one list, and so does the agency. It covers all leavers and lost devices together,
  and also any account that never had a way in.
- A list hands devices over first. It then secures the accounts that can be entered today and removes
  their old methods, and only then turns to those that have to be reclaimed.
- An account is secured before those that it recovers, which then need no step. A method that can't
  work, as when it needs a lost phone, doesn't count for that. Where accounts recover one another, a
  list isn't always the shortest there could be.
- A new method always uses one phone of the owner's. The advice to pair it is given even if the
  account's method that needs two things can't work, or is one that the list keeps.
- A personal device is never asked for, and a client is never given the agency's. Record an
  assistant's private mailbox as a personal device, since it leaves with them.
- A client's list doesn't count on the agency's being done. It removes a method that needs something
  of the agency's which isn't safe yet.
- A client's `still_open` has their accounts that could be recovered, once the list's steps are done,
  starting only from the agency's devices that are lost or whose holder is leaving or has left. A method
  that needs two things counts only with both. In the agency's own list it's always empty.
- A step that hands over backup codes also says to replace them, since the holder may have kept a copy.
- A device whose holder has left counts as lost, until it's given another holder.
- Supposing never improves anything. Someone who has left, or is named in `left`, counts as left even
  if named in `leaving`. Another client's device may be named, and makes no difference.
- A manager may suppose their own departure, and may follow a rehearsed list before anything happens.
- A rehearsal's ids are plain digits, and repeats count toward the 100 that a parameter may have.
- The lists, the overview and the weak points give 400 for a query parameter that they don't take, so
  that a misspelled one can't read as all clear. Other routes ignore one.
- A person's departure takes all that they hold together. A device can be a weak point whoever holds
  it, and the agency's can be a client's through any chain.
- Weak points count only accounts that are safe now, which in a rehearsal means with those things
  supposed.
- A request for weak points, by itself, is answered within five seconds, even with the client and the
  agency at their quotas.
- An overview may take up to five minutes, where other requests have 30 seconds.
- Writes take turns, and reads don't wait for them. So an account that's shown as safe isn't lost to a
  removal that was under way, and nothing is saved under a token once its end has been confirmed.
  Nor is a change that a leaver may not make, once their notice has been.
- A token is *known to* the manager who issued it, by adding a person or replacing a token, and to
  everyone to whom the token on that request was known.
- Marking someone `left` ends their own token and every token known to them, even the caller's, and no
  other. `leaving` ends none, and coming back revives none. Those who are signed out keep their status
  and devices, and can be given new tokens.
- Staff member 1 is the admin, who signs in only with ADMIN_TOKEN, and can't leave.
- A name has 1 to 200 characters. Names are free text, so nothing stops someone from typing a secret
  into one.
- Each of a stored pair of names that clash may be sent its own name again, exactly. Any other name
  that clashes gets 409, even one that only changes its case.
- A name in a request gets 400 if it begins or ends with white space, or holds a control character, as
  Unicode defines those. A stored name that does keeps working, but can't be sent again.
- An account can't be one of its own method's needs, and a method is recorded only once.
- Each owner may have 2,000 devices and accounts, and 10,000 methods. A list's steps get no room past
  that, so at a quota something has to be deleted first.
- A move is refused if a client's thing would then recover an account that isn't that client's, even
  one of the agency's, since other clients' chains may pass through those. Every method counts, even
  one that can't work or isn't needed. That refusal comes before one for a quota or a name.
- An account that's moved needs room for itself and its own methods. So one with no methods can go to
  an owner who has 10,000. Naming the owner that it already has is never refused.
