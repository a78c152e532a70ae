# Notes

## Open questions
SPEC.md doesn't settle these. Each has the answer that the program uses for now.

- **Is a signatory named for a building, or for part of one?** The spec says both "that set of locks" and "their own buildings". Here a building is one set of locks. Register a wing that needs its own signatories as a building.
- **Does a destroyed key count as unreturned?** No, since a locksmith had it in hand. For that reason a lost key can't be recorded as destroyed until it has been returned, so a key that's never found takes a place for good.
- **Does an approval come back if its signatory is removed and appointed again?** No. The request needs a new approval.
- **May a returned key be issued again?** No. That couldn't be told from stamping its serial number on a second key.
- **Who says who owns a building?** The shop does, as a locksmith registers it. Otherwise anyone could claim a building and approve its keys. The spec has no sale of a building, so its owner never changes.

## Rules that must always hold
1. No key is issued unless its approver is still a signatory of that building at that moment.
2. One approval gets one key, of the pattern and for the holder that were approved.
3. No key is issued that would take its pattern over the limit, counting lost keys, even if two locksmiths work at once.
4. A serial number belongs to one key forever, and that key's record is never erased or rewritten.
5. Only a building's owner appoints or removes its signatories and sets its limits, and only a signatory approves.
6. Only a locksmith records that a key was issued, returned or destroyed.
7. Nobody outside the shop learns about a building's keys unless they're its owner or one of its signatories.
