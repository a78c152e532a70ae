# Notes

## Rules that must always hold
1. No key is issued unless its approver is a signatory of that building at that moment, and has been ever since they approved.
2. One approval gets one key, of the pattern that was approved and under the holder's name as it was approved. No approval carries over to a replacement.
3. No key is issued that would take its pattern over the limit, even if two locksmiths work at once. Held, lost and written-off keys all count, and a pattern's `unreturned` and `written_off` add up to their number.
4. A serial number belongs to one key forever, and that key's record is never erased or rewritten. Each step in a request's or a key's record, including a write-off, has the name of whoever took it and the time at which it was saved.
5. Each step is taken only by someone who has the right to it.
   - The building's owner appoints and removes signatories, sets limits, orders replacements, and writes off keys that were reported lost.
   - One of its signatories approves.
   - A locksmith records an issue, a return or a destruction, and retires a pattern on its owner's order.
   - Any of those three asks for a key, withdraws a request, undoes an approval or reports a loss.
6. Nobody outside the shop learns about a building's keys unless they're its owner or one of its signatories.
7. Only an account's own person can change its password. Once they have, neither the old password nor an earlier token gets in.
8. Every key and every request keeps its pattern and its building for good, even if a removal arrives at the same moment as the request.
9. A retired pattern stays retired, and no key of it is issued, even if an issue arrives at the same moment.
10. Every key that's out, which means held or lost and not written off, is in exactly one of the two lists of holdings. A search of a building's keys or open requests by holder gives all of that holder's, and nobody else's.
11. Lowering a limit, removing a signatory, cancelling an order and dismissing a locksmith never get 507 or 429 just because an `Idempotency-Key` was sent.

## Other rules

### Buildings and patterns
- A building is one set of locks, so register a wing that needs its own signatories as a building. Its owner never changes, and neither it nor a pattern is ever renamed.
- A building has at most 1,000 signatories, and 10,000 open requests. A retirement counts the requests that it would leave, after its withdrawals.
- A pattern can be removed whatever its limit, and any order of its own goes with it. A removed pattern or building is in no list, and gets 404.
- An order stands until it's replaced or cancelled. If its replacement is retired first, it can't be carried out, and the owner has to name another. Two patterns may name each other, and several may name the same one.
- A retirement counts a request whose approval has lapsed as open, and makes its requests whatever the replacement's limit is. Other changes wait for it, which takes about half a second for 10,000 holders, and two seconds if its two patterns have 190,000 keys out.

### Requests and keys
- An owner isn't a signatory unless they appoint themselves. One person may ask for, approve and issue a key if they have each of those rights.
- An approval doesn't reserve a place or expire, and can't be given again unless it has lapsed. Removing a signatory, or setting a limit below the number of keys that count against it, doesn't affect the keys that were already issued.
- A withdrawn or declined request is deleted. One whose key was issued is kept, and can't be withdrawn.
- A lost key can be written off whether or not its pattern is retired, and that changes no request. It can't be recorded as destroyed until it's returned, so one that's never found takes a place for good.
- A returned key can be destroyed, but not reported lost. Recording the same step of a key twice gets 409, and none can be undone. To correct a key that was recorded by mistake, take it back and issue another under a new serial number.

### Names and searches
- One server is one shop, and its serial numbers and pattern codes are unique across all of its buildings. Each is 1 to 64 of A-Z, 0-9, "-" and ".", and doesn't start with ".". Case and the spaces around it are ignored, but "1-23" and "12-3" are different.
- A building's or a holder's name is one line of up to 200 characters, with no control character or direction mark, and can't be just spaces and invisible characters. The holder that a locksmith gives at an issue may be longer, if that's only because its accents or Hangul letters are typed apart.
- A search takes the Turkish ı and İ for i, and matches no other look-alikes than those that README.md lists. It gets 400 if it's just spaces, has a control character that isn't a tab or a line break, or shows more than a name could. One that's just invisible characters finds nobody.

### Accounts
- The shop doesn't vouch for accounts. Anyone may join under any free name, even one that only looks like another's, such as "olga" with a Cyrillic "о". So check a name with its person before giving it a right. An account is never renamed, removed or disabled.
- Joining under an email address, or any name with an @ after its first character, gets 400. An older account with such a name can't be given a right, so its person has to join again.
- One address can make 600 accounts at once, and 600 more each hour. Then it gets 429.
- A token lasts 30 days. An account has up to 20, and another login ends the one that was used longest ago.
- A change of password keeps the account's role, buildings and appointments. It gets 400 for a new password that joining would refuse, and 403 `bad_password` for a wrong old one, and a refusal changes nothing. Guesses are slowed as at login, and after ten the account gets one try every 30 s, and 429 in between, even for the right password. That doesn't affect logging in, but someone with a stolen token can hold up the change until that token ends.

### Refusals and a full store
- On the routes for removing, rekeying and approving together, a malformed body gets 400 whoever sends it. Then outsiders get 404, and the building's people who lack the right 403, before any 409. An order is then refused with 400 if it names its own pattern, 404 if the building has no such pattern, and 409 if either is retired.
- A removed signatory, or a removed building's owner, gets 409 `already_done` in place of any earlier reply that they ask for again by its `Idempotency-Key`.
- A building has no daily allowance of changes, since that would refuse a large building's busiest day. The reply to each change with an `Idempotency-Key` stays in memory for a day, at up to 2 KB. So a building's people can fill the store for up to a day, though at 512M it takes several accounts.
- In a full store, a change that adds data gets 507, as a report of a loss may. An owner can still log in and change their password, until the shop's own changes, which go on a little longer, use up the reserve. Then a customer's login gets 507 until `STET_MEMORY` is raised.
- Where its `Idempotency-Key` can't be remembered, setting a limit to what it already is counts as lowering it. Raising it gets the 507 or 429, so that a late repeat can't undo a lower limit while there's no room.
