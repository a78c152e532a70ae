# Reviews

## 2027-01-07, of 66c7ffc
One small bug. Nothing broke SPEC.md's three rules, or showed a building to an outsider.

### Bug: a search for a holder is refused if the name has a direction mark
- **Input:** Hana holds keys, and the owner sends `GET /buildings/:id/holdings?holder=Hana%E2%80%8E` (U+200E after the name), or `?holder=%E2%80%AAHana%E2%80%AC` (U+202A and U+202C around it). Such marks can come along unseen with a pasted name.
- **The right answer:** 200 with Hana's keys. README.md and NOTES.md both say that a search ignores invisible characters, and make no exception.
- **What it did:** 400 "holder: it must be 1 to 200 characters, on one line", though the name is just that, and the owner can't see what's wrong with it. A tab after the name gets the same, though spacing is said to be ignored too. `POST /requests` gives that message for "Hana" and U+200E. Refusing to store the mark may be wanted, but NOTES.md doesn't say that it's refused.

### For the owner to decide
README.md or NOTES.md names all of these but the last. Each was tried, and could hurt someone.
1. **A written-off key keeps its place, and no figure shows that.** With a limit of 1 and its one key written off, a pattern shows `unreturned` 0, and an issue gets `limit_reached`. This is NOTES.md's open question.
2. **A search by holder misses a written-off key,** even if it still opens a door. It also misses "Mary‑Jo" with a non-breaking hyphen when asked for "Mary-Jo".
3. **A manager can never be shut out.** A restart with a new `MANAGER_NAME` adds a second one, who gets 403 `outranked` for dismissing the first. So a manager who leaves can read every building and issue keys for good.
4. **A mistaken loss can't be taken back.** Any signatory can report one. The key then gets no replacement in a rekeying, and the only way to clear it is to record its return, which frees its place.
5. **A pattern with over 10,000 held keys can't be retired** until the excess has been issued on its replacement. With 10,001 it got `too_many_requests`, and went through once one new key was issued.
6. **Stopping someone can be held up.** After ten wrong guesses with a stolen token, the right old password gets 429. After 100,000 changes with an `Idempotency-Key` in a day, so does an owner's removal of a signatory, until it's sent without one.
7. **One customer's buildings can fill the store.** At 512M that took about 310,000 requests with the longest names, in 32 buildings. A large retirement then got 507. Logging in, lowering a limit, removing a signatory and restarting still worked.
8. **Anyone can join under a name that looks like an owner's or a signatory's,** as "ｏｌｇａ" did beside "olga".
9. **A data file that's cut short after a crash opens with only a line in the log.** Cut in half, it had 15 of its 40 keys, and no record of the other serial numbers. That's the server library's way, and after a clean stop it refuses to start. README.md doesn't tell the shop to keep backups.

### What was tried
All on the built server.
- 30,000 random calls by five people, against a separate model of approvals, issues, losses, write-offs and rekeying, with kills in between and every page of a building's lists compared.
- 16 issues at once for the last place, and 16 repeats of one `Idempotency-Key` at once, 50 times each. A repeat after a restart.
- Odd account names, serial numbers, holders, limits, queries and forged cursors. Another building's pattern or request named from one's own building.
- Rekeying 10,001 keys with the longest names at 512M, which took 0.3 s.
- A data file that was cut, emptied, removed, altered by one bit or replaced while in use, a linked data folder, and two servers on one folder.
- README.md's walk-through.
