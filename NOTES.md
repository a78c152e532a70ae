# Notes

## Rules that must always hold
1. No key is issued unless its approver is still a signatory of that building at that moment, and has been ever since they approved.
2. One approval gets one key, of the pattern and for the holder that were approved. The key has the name as it was approved.
3. No key is issued that would take its pattern over the limit, counting lost keys whether or not they were written off, even if two locksmiths work at once.
4. A serial number belongs to one key forever, and that key's record is never erased or rewritten.
5. Only a building's owner appoints or removes its signatories and sets its limits, and only a signatory approves.
6. Only a locksmith records that a key was issued, returned or destroyed.
7. Nobody outside the shop learns about a building's keys unless they're its owner or one of its signatories.
8. Each step in a request's or a key's record has the name of whoever took it, and the time at which it was saved.
9. Only a building's owner, its signatories and the shop's locksmiths ask for its keys, withdraw a request, undo an approval or report a loss.
10. Only an account's own person can change its password. Once they have, neither the old password nor an earlier token gets in.
11. Every key and every request keeps its pattern and its building for good, even if a removal arrives at the same moment as the request.
12. A pattern is retired only by a locksmith, on its owner's order. It then stays retired, and no key of it is issued, even if an issue arrives at the same moment.
13. No approval carries over to a replacement. Each of its keys needs a current signatory's approval of its own, and room under the limit that the owner set.
14. Every key that's out is in exactly one of the two lists of holdings. A key is out if it's held or lost, and not once it's written off.
15. Only a building's owner writes off its keys, and only ones that were reported lost.
16. A key that's written off keeps its whole record, which shows who wrote it off and when.
17. A search of a building's keys or open requests by holder gives all of that holder's, and nobody else's.
18. Lowering a limit, removing a signatory, cancelling an order and dismissing a locksmith never get 507 or 429 just because an `Idempotency-Key` was sent.
19. A pattern's `unreturned` and `written_off` add up to the number of keys that count against its limit.

## Other rules
- A building is one set of locks. Register a wing that needs its own signatories as a building.
- The shop says who owns a building, as a locksmith registers it, and its owner never changes.
- A locksmith may remove a pattern, whatever its limit, unless it has a request, has ever had a key, is retired or is named as another's replacement. Any order of its own goes with it. Its code is then free for any building, and starts again with a limit of 0.
- A locksmith may remove a building that has no pattern and no signatory. Its owner and signatories get 403 for either removal unless they're locksmiths, and outsiders get 404. Those come before the 409.
- What was removed is in no list, and gets 404. A removed building's owner, like a removed signatory, gets 409 `already_done` in place of any earlier reply that they ask for again by its `Idempotency-Key`.
- On the routes for rekeying and for approving together, a malformed body gets 400 whoever sends it. Then outsiders get 404, and the building's other people 403. An order is then refused with 400 if it names its own pattern, 404 if the building has no such pattern, and 409 if either is retired.
- An order stands until it's replaced or cancelled, even if its replacement is retired first. It then can't be carried out, and the owner has to name another. Two patterns may name each other, and several may name the same one.
- A retirement counts a request whose approval has lapsed as open. It makes its requests whatever the replacement's limit is.
- Other changes wait for a retirement, which takes about half a second for 10,000 holders, and two seconds if its two patterns have 190,000 keys out.
- A retirement can't be undone, and a building that has a retired pattern can't be removed.
- One server is one shop, and its serial numbers and pattern codes are unique across all of its buildings.
- A serial number or a pattern's code is 1 to 64 of A-Z, 0-9, "-" and ".", and doesn't start with ".". Case and the spaces around it are ignored, but "1-23" and "12-3" are different.
- A building's or a holder's name is one line of up to 200 characters, with no control character or direction mark, and can't be just spaces and invisible characters. A holder needs no account.
- The holder that a locksmith gives at an issue may have over 200 characters, if that's only because its accents or Hangul letters are typed apart.
- A search gets 400 if it's just spaces, has a control character that isn't a tab or a line break, or shows more than a name could. One that's just invisible characters finds nobody.
- A review ignores case, invisible characters, the spaces around the name, and the kind and number of those between its words. It takes the Turkish ı and İ for i, and ’ (U+2019), ‘ (U+2018) and ʼ (U+02BC) for the plain apostrophe. Accents and other punctuation count, and it matches no other characters that only look alike.
- An approval doesn't reserve a place, and doesn't expire. A request that's approved can't be approved again unless that has lapsed.
- An approval that has lapsed never comes back, even if its signatory is appointed again. The request needs a new one.
- A destroyed key doesn't count against the limit, and a lost one does until it's returned, even if it's written off. It can't be recorded as destroyed before that, so one that's never found takes a place for good.
- A lost key can be written off whether or not its pattern is retired. That changes no request, and can't be undone. A search of the building's keys still finds it, though one of the holdings doesn't.
- An owner may set a limit below the number of keys that count against it. No more are issued until there's room.
- Removing a signatory doesn't affect the keys that were already issued on their approval.
- An owner isn't a signatory unless they appoint themselves. One person may ask for, approve and issue a key if they have each of those rights.
- A withdrawn or declined request is deleted. One whose key was issued is kept, and can't be withdrawn.
- A returned key can be destroyed, but not issued again or reported lost. Recording the same step twice gets 409.
- A key that was recorded by mistake can't be corrected. Take it back and issue another, under a new serial number.
- Joining under an email address, or any name with an @ after its first character, gets 400. An older account with such a name can't be given a right, so its person has to join again.
- Accounts, buildings and patterns are never renamed. An account is never removed or disabled, and a manager is never dismissed.
- The shop doesn't vouch for accounts. Anyone may join under any free name, even one that only looks like another's, such as "olga" with a Cyrillic "о". So check a name with its person before giving it a right.
- Changing a password takes the old one, and ends all of the account's tokens, including the one that was sent. The account keeps its role, buildings and appointments, and its approvals stand.
- A wrong old password gets 403 `bad_password`, and repeated guesses are slowed as at login. A new password that joining would refuse gets 400. A refusal changes nothing.
- After ten wrong old passwords, an account gets one try every 30 s, and 429 in between, even for the right one. Logging in isn't affected. So someone who has only stolen a token can hold up a change by guessing, until that token ends.
- A forgotten password can't be reset, and a restart with the old `MANAGER_PASSWORD` doesn't bring that one back.
- One address can make 600 accounts at once, and 600 more each hour. Then it gets 429.
- A token lasts 30 days. An account has up to 20, and another login ends the one that was used longest ago.
- A building has at most 1,000 signatories, and 10,000 requests that have no key yet. A retirement counts those that it would leave, after its withdrawals.
- A building has no daily allowance of changes, since that would refuse a large building's busiest day. The reply to each change with an `Idempotency-Key` is kept in memory for a day, at up to 2 KB, and for up to 100,000 changes an account. So a building's people can fill the store, and then no customer can ask for a key for up to a day. With 128M of memory one account can do that alone, so allow at least 512M, where it takes several.
- When the store's memory is full, a change that adds data gets 507, as a report of a loss may. An owner can still log in, change their password, remove a signatory, lower a limit or cancel an order, and the manager can dismiss a locksmith.
- The shop's own changes go on a little longer, and can use up the reserve for those. Then a customer's login gets 507, until `STET_MEMORY` is raised.
- Where its `Idempotency-Key` can't be remembered, setting a limit to what it already is counts as lowering it. Raising it gets the 507 or 429, so that a late repeat can't undo a lower limit while there's no room.
