# Reviews

## 2027-01-07, of 66c7ffc
One small bug. Nothing broke SPEC.md's three rules, or showed a building to an outsider.

### Bug: a search for a holder is refused if the name has a direction mark
- **Input:** Hana holds keys, and the owner sends `GET /buildings/:id/holdings?holder=Hana%E2%80%8E` (U+200E after the name), or `?holder=%E2%80%AAHana%E2%80%AC` (U+202A and U+202C around it). Such marks can come along unseen with a pasted name.
- **The right answer:** 200 with Hana's keys. README.md and NOTES.md both say that a search ignores invisible characters, and make no exception.
- **What it did:** 400 "holder: it must be 1 to 200 characters, on one line", though the name is just that, and the owner can't see what's wrong with it. A tab after the name gets the same, though spacing is said to be ignored too. `POST /requests` gives that message for "Hana" and U+200E. Refusing to store the mark may be wanted, but NOTES.md doesn't say that it's refused.

### For the owner to decide
README.md or NOTES.md names all of these but the last. Each was tried, and could hurt someone.
1. **A written-off key keeps its place, and no figure shows that.** With a limit of 1 and its one key written off, a pattern shows `unreturned` 0, and an issue gets `limit_reached`. This is NOTES.md's open question.
2. **A search by holder misses a written-off key,** even if it still opens a door. It also misses "Mary‑Jo" with a non-breaking hyphen when asked for "Mary-Jo".
3. **A manager can never be shut out.** A restart with a new `MANAGER_NAME` adds a second one, who gets 403 `outranked` for dismissing the first. So a manager who leaves can read every building and issue keys for good.
4. **A mistaken loss can't be taken back.** Any signatory can report one. The key then gets no replacement in a rekeying, and the only way to clear it is to record its return, which frees its place.
5. **A pattern with over 10,000 held keys can't be retired** until the excess has been issued on its replacement. With 10,001 it got `too_many_requests`, and went through once one new key was issued.
6. **Stopping someone can be held up.** After ten wrong guesses with a stolen token, the right old password gets 429. After 100,000 changes with an `Idempotency-Key` in a day, so does an owner's removal of a signatory, until it's sent without one.
7. **One customer's buildings can fill the store.** At 512M that took about 310,000 requests with the longest names, in 32 buildings. A large retirement then got 507. Logging in, lowering a limit, removing a signatory and restarting still worked.
8. **Anyone can join under a name that looks like an owner's or a signatory's,** as "ｏｌｇａ" did beside "olga".
9. **A data file that's cut short after a crash opens with only a line in the log.** Cut in half, it had 15 of its 40 keys, and no record of the other serial numbers. That's the server library's way, and after a clean stop it refuses to start. README.md doesn't tell the shop to keep backups.

### What was tried
All on the built server.
- 30,000 random calls by five people, against a separate model of approvals, issues, losses, write-offs and rekeying, with kills in between and every page of a building's lists compared.
- 16 issues at once for the last place, and 16 repeats of one `Idempotency-Key` at once, 50 times each. A repeat after a restart.
- Odd account names, serial numbers, holders, limits, queries and forged cursors. Another building's pattern or request named from one's own building.
- Rekeying 10,001 keys with the longest names at 512M, which took 0.3 s.
- A data file that was cut, emptied, removed, altered by one bit or replaced while in use, a linked data folder, and two servers on one folder.
- README.md's walk-through.

## 2027-01-07, of b7961c4
A second look, where the review above didn't go. One more small bug. Nothing broke SPEC.md's three rules on a running register, or showed a building to an outsider. The bug above is still open.

### Bug: a busy owner's new limit is refused when the store is full
- **Input:** At `STET_MEMORY=512M`, Olga makes 1,000 changes in a day, each with an `Idempotency-Key`, as in asking for 1,000 keys. Another customer then fills the store, with about 300,000 requests for the longest names. Olga sends `PUT /patterns/A/limit` with `{"limit": 0}` and a new `Idempotency-Key`.
- **The right answer:** 200, with the limit at 0. NOTES.md says that an owner can still lower a limit when the store is full. Its only exceptions are an account with 100,000 such changes, and a reserve that the shop's own changes have used up. Neither applied, and another owner's new limit got 200 at the same point.
- **What it did:** 507 "there's no room to save it". The old limit stood, and a locksmith's issue straight afterwards got 201. Her 1,000th change got 200, and so did the refused one without the header, but nothing tells her to try that. Removing a signatory still worked, until 3,000 strangers' accounts had logged in about 50,000 times. It then got 507 with the header too, though the shop had made no change since the store filled.

### For the owner to decide
These are in addition to the nine above. NOTES.md names the rules behind the first six. Each was tried.
1. **A building can't change hands, even if its owner forgets their password.** Not even the manager can remove its signatories or lower its limits. Registering it again doesn't help, since its pattern gets `pattern_taken`, and can't be removed once it has had a key. So the old signatories go on approving, and a seller keeps control of the keys.
2. **A return that's recorded against the wrong serial number can't be taken back.** The key still opens the door, but it leaves the holdings, and its place went to another key. It can't be reported lost, or issued again under its number. NOTES.md's cure, to take it back and issue another, needs the key in hand.
3. **Someone who has left can still be issued a key.** Hana handed in her old key after a rekeying, and both lists of holdings were empty for her. Her replacement's request was still approved, and its issue got 201. README.md's advice for "before someone leaves" doesn't mention the open requests, and that list ignores `?holder=`.
4. **A thief's approvals outlast a change of password.** One that was given with a signatory's earlier token was issued afterwards. The owner has to remove the signatory and appoint them again, and README.md doesn't say so.
5. **One signatory can stop a building's requests, even after being removed.** Filling its quota of 10,000 took four seconds. The owner then got `too_many_requests`, and can only withdraw them one at a time. A signatory can also delete a request that another approved, and the register keeps no record of it.
6. **Names that look the same can be two holders.** With "José" typed with é on the old pattern, and with e and an accent on the new one, a retirement asked for a key that he already had. Issuing it under the other spelling got `wrong_holder`.
7. **Going back to a copy of the data frees the later serial numbers.** A number that was issued after the copy was made went to a second key, on the approval of a signatory who had since been removed. No server could know, but README.md doesn't tell the shop what to enter again after a restore.

### What was tried
All on the built server.
- Data from four older builds (7436a2e, 7401ebc, bd39606 and cdf7024), after a kill and after a clean stop. Lists, tokens and repeats carried over, and rekeying and write-offs worked on it. An older build refuses data that it would lose. Only the first could store a holder's name that looks blank, and a replacement for that holder can be approved but gets 400 at its issue.
- A building with 300,000 keys out: every page of its holdings, 64 slow searches at once, and kills during and after its retirement, which was saved whole or not at all.
- Paging through holdings while keys were issued, lost and returned and the server restarted. Nothing was skipped or repeated.
- Repeats after a dismissal, a rehiring, a removal and a restart, and on joining, logging in, logging out and changing a password.
- A full store at 128M and 512M. Logging in and out, withdrawing, a loss, a write-off and a return all worked.
- A disk that refuses writes and then recovers, and 12 stops and copies of the data folder under load. No key that had got 201 was lost.
- A proxy with forged `X-Forwarded-For`, guesses from 400 addresses, `HOSTS`, odd `MANAGER_` settings, and the quotas of signatories and tokens.
- Malformed JSON and queries, names whose folded form is far longer, and whether the log shows a password, a token or a holder.

Not tried: a clock that's set back, or a token's or a repeat's expiry.
