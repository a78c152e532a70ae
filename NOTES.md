# Notes

## Open questions
SPEC.md doesn't settle these. Each has the answer that the program uses for now.

- **Is a signatory named for a building, or for part of one?** The spec says both "that set of locks" and "their own buildings". Here a building is one set of locks. Register a wing that needs its own signatories as a building.
- **Does a destroyed key count as unreturned?** No, since a locksmith had it in hand. For that reason a lost key can't be recorded as destroyed until it has been returned, so a key that's never found takes a place for good.
- **Does an approval come back if its signatory is removed and appointed again?** No. The request needs a new approval.
- **May a returned key be issued again?** No. That couldn't be told from stamping its serial number on a second key.
- **Who says who owns a building?** The shop does, as a locksmith registers it. Otherwise anyone could claim a building and approve its keys. The spec has no sale of a building, so its owner never changes.
- **Should a building have a daily allowance of changes?** It has none. The reply to each change with an `Idempotency-Key` is kept in memory for a day, at up to 2 KB, and for up to 100,000 changes an account. So a building's people can ask and withdraw until the store is full, and then no customer can ask for a key for up to a day. With 128M of memory one account can do that alone. With 512M it takes several, but an owner can appoint them. An allowance would stop that, but would also refuse a large building's busiest day.
- **What happens when a password is stolen or forgotten, or a manager leaves?** Nothing can be done. A password can't be changed, an account can't be disabled, and one manager can't dismiss another. So whoever has an owner's password can appoint signatories and raise limits for good. A reset by the manager would mend that, but would let the shop approve keys in anyone's name.
- **May a building or a pattern that was registered by mistake be corrected?** No, so a pattern's code stays with the wrong building or owner. The shop could be allowed to remove one that has no keys yet.
- **Should the shop vouch for an account before it gets a right?** It doesn't. Anyone may join under any free name, even one that only looks like another's, such as "olga" with a Cyrillic "о". So check a name with its person first.

## Rules that must always hold
1. No key is issued unless its approver is still a signatory of that building at that moment, and has been ever since they approved.
2. One approval gets one key, of the pattern and for the holder that were approved.
3. No key is issued that would take its pattern over the limit, counting lost keys, even if two locksmiths work at once.
4. A serial number belongs to one key forever, and that key's record is never erased or rewritten.
5. Only a building's owner appoints or removes its signatories and sets its limits, and only a signatory approves.
6. Only a locksmith records that a key was issued, returned or destroyed.
7. Nobody outside the shop learns about a building's keys unless they're its owner or one of its signatories.
8. Each step in a request's or a key's record has the name of whoever took it, and the time at which it was saved.
9. Only a building's owner, its signatories and the shop's locksmiths ask for its keys, withdraw a request, undo an approval or report a loss.

## Other rules
- One server is one shop, and its serial numbers and pattern codes are unique across all of its buildings.
- A serial number or a pattern's code is 1 to 64 of A-Z, 0-9, "-" and ".", and doesn't start with ".". Case and the spaces around it are ignored, but "1-23" and "12-3" are different.
- A building's or a holder's name is one line of up to 200 characters, and can't be just spaces and invisible characters. A holder needs no account.
- The holder that a locksmith records has to match the request exactly. A review ignores case, invisible characters, the spaces around the name, and the kind and number of those between its words. It takes the Turkish ı and İ for i. Accents and punctuation count, and it doesn't match characters that only look alike, as in "O'Neil" and "O’Neil".
- An approval doesn't reserve a place, and doesn't expire. A request that's approved can't be approved again unless that has lapsed.
- An owner may set a limit below the number of keys that are out. No more are issued until there's room.
- Removing a signatory doesn't affect the keys that were already issued on their approval.
- An owner isn't a signatory unless they appoint themselves. One person may ask for, approve and issue a key if they have each of those rights.
- A withdrawn or declined request is deleted. One whose key was issued is kept, and can't be withdrawn.
- A returned key can be destroyed, but not reported lost. Recording the same step twice gets 409.
- A key that was recorded by mistake can't be corrected. Take it back and issue another, under a new serial number.
- Joining under an email address, or any name with an @ after its first character, gets 400. An older account with such a name can't be given a right, so its person has to join again.
- Accounts, buildings and patterns are never renamed or removed.
- One address can make 600 accounts at once, and 600 more each hour. Then it gets 429.
- A token lasts 30 days. An account has up to 20, and another login ends the one that was used longest ago.
- A building has at most 1,000 signatories, and 10,000 requests that have no key yet.
- When the store's memory is full, a change that adds data gets 507, as a report of a loss may. An owner can still log in, remove a signatory or lower a limit, and the manager can dismiss a locksmith.
- The shop's own changes go on a little longer, and can use up the reserve for those. Then a removal, a limit or a dismissal has to be sent without an `Idempotency-Key`, and a customer's login gets 507, until `STET_MEMORY` is raised.
