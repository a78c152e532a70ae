# Restricted key issue register

An HTTP service in which a locksmith shop records the restricted keys that it copies. An owner names a building's signatories and sets a copy limit for each key pattern. A signatory approves a request, and a locksmith issues the key, and later records its return or destruction. NOTES.md has the choices that the spec left open.

## Running it

    stet release
    MANAGER_NAME=manager MANAGER_PASSWORD='a long password' out/main

It listens on `HOST` (127.0.0.1) and `PORT` (8080), and keeps its data in the folder `DATA` (data). Set `HOSTS` to its public names if it has any. The two `MANAGER_` settings create the shop's manager, who hires the locksmiths and is one too. They're only needed the first time, and don't undo a change of the manager's password.

- Nobody can set another's password, not even the manager, so a forgotten one can't be reset.
- Keep backups. A data file that's cut short, or an older copy, forgets the later serial numbers and removals, so those have to be entered again.
- A signatory's approvals outlast a change of password, until the owner removes that signatory.
- A manager can't be shut out, even by starting with another `MANAGER_NAME`.
- It speaks plain HTTP, so put it behind a proxy that has TLS and sends `X-Forwarded-For`, and set `STET_BEHIND_PROXY=https`. Without that setting all callers count as one address, and anyone can keep an owner from logging in by sending wrong passwords.
- The data is held in memory too. If you limit that, by `STET_MEMORY` or a container, allow at least 512M. At 128M a single signatory can fill the store for everyone. With less than 112M nobody can log in once the store is full, and at 32M a full server stops answering.

This issues a key, reports it lost, and shows who holds what:

```sh
call() { curl -sS -X "$2" "127.0.0.1:8080$3" -H "Authorization: Bearer $1" --json "${4-}"; }
field() { python3 -c "import json, sys; print(json.load(sys.stdin)['$1'])"; }
token() { curl -sS "127.0.0.1:8080/$1" --json '{"name": "'$2'", "password": "a long password"}' | field token; }

shop=$(token login manager) olga=$(token join olga) sam=$(token join sam)
mill=$(call $shop POST /buildings '{"name": "Mill House", "owner": "olga"}' | field id)
call $shop POST /buildings/$mill/patterns '{"code": "MH-A"}'
call $olga PUT /patterns/MH-A/limit '{"limit": 3}'
call $olga PUT /buildings/$mill/signatories/sam
request=$(call $shop POST /requests '{"pattern": "MH-A", "holder": "Hana Ito"}' | field id)
call $sam POST /requests/$request/approve
call $shop POST /requests/$request/issue '{"serial": "MH-0001", "holder": "Hana Ito"}'
call $olga POST /keys/MH-0001/lost
call $olga GET /buildings/$mill/holdings
```

## Rekeying a building

This goes on from there. Hana's key is missing, so the locks are changed from MH-A to MH-B. Di holds a key too, and Hana has asked for another.

```sh
request=$(call $shop POST /requests '{"pattern": "MH-A", "holder": "Di Ash"}' | field id)
call $sam POST /requests/$request/approve
call $shop POST /requests/$request/issue '{"serial": "MH-0002", "holder": "Di Ash"}'
call $olga POST /requests '{"pattern": "MH-A", "holder": "Hana Ito"}'

# The shop registers the new pattern. The owner sets its limit, and orders it.
call $shop POST /buildings/$mill/patterns '{"code": "MH-B"}'
call $olga PUT /patterns/MH-B/limit '{"limit": 3}'
call $olga PUT /patterns/MH-A/replacement '{"code": "MH-B"}'

# The locks are changed. This answers "new_requests": 2, for Di's key and Hana's request.
call $shop POST /patterns/MH-A/retire '{"replacement": "MH-B"}'

# A signatory approves them together, and the shop issues the keys.
request_of() {
  call $sam GET /buildings/$mill/requests |
    python3 -c "import json, sys; print(*[r['id'] for r in json.load(sys.stdin)['items'] if r['holder'] == '$1'])"
}
di=$(request_of 'Di Ash') hana=$(request_of 'Hana Ito')
call $sam POST /buildings/$mill/approve '{"requests": ["'$di'", "'$hana'"]}'
call $shop POST /requests/$di/issue '{"serial": "MH-0003", "holder": "Di Ash"}'
call $shop POST /requests/$hana/issue '{"serial": "MH-0004", "holder": "Hana Ito"}'

# Di hands in her old key. The holdings are the two new ones, and only the lost one is left to collect.
call $shop POST /keys/MH-0002/returned
call $olga GET /buildings/$mill/holdings
call $olga GET "/buildings/$mill/holdings?retired=true"
```

A retirement withdraws the old pattern's open requests. Each holder then gets a pending request for each held key and open request that they had of the old pattern, less those that they have of the replacement. The request takes a spelling that they had on the old pattern. A lost key counts on neither side, so ask for its replacement yourself. Neither limit changes.

It's refused with 409 and `not_ordered`, `pattern_retired` or `too_many_requests`, checked in that order. Afterwards, asking for a key of the retired pattern, setting its limit, changing or cancelling its order, or naming it as a replacement gets 409 `pattern_retired`. Its keys show its `retired` stamp, and can still be reported lost, written off, returned and destroyed.

## Writing off a lost key

Hana's old key never turns up, so the owner closes the matter, and nothing is left to collect.

```sh
call $olga POST /keys/MH-0001/written-off
call $olga GET "/buildings/$mill/holdings?retired=true"
```

The key's `status` is then `written_off`, and it has a stamp of that name. It's no longer out, so it leaves the holdings and its pattern's `unreturned`. A key that isn't lost gets 409 `key_is_held`, `key_is_returned`, `key_is_destroyed` or `key_is_written_off`.

**A write-off frees no place under the copy limit,** since the key may still open the door. A pattern shows how many of its keys have that status as `written_off`, and what counts against its `limit` is that plus `unreturned`. To allow another copy, raise the limit.

If the key turns up, a locksmith records its return as usual, and it keeps the stamp. Until then, reporting it lost or recording its destruction gets 409 `key_is_written_off`.

## Routes

Bodies are JSON. Send the token from `/join` or `/login` as `Authorization: Bearer TOKEN`. "Its people" are a building's owner, its signatories and the shop's locksmiths. Anyone else gets 404 for its records.

| Route | Who | What it does |
|-|-|-|
| `POST /join`, `POST /login` `{name, password}` | anyone | Returns a `token`. A new account has no rights |
| `POST /logout` | signed in | Ends that token |
| `POST /password` `{old_password, new_password}` | signed in | Changes your own password, ends all of your tokens, and returns a new `token` |
| `GET /healthz` | anyone | Says that the server is up |
| `GET /accounts` | manager | Lists the accounts and their roles |
| `PUT`, `DELETE /locksmiths/:name` | manager | Hires or dismisses a locksmith |
| `POST /buildings` `{name, owner}` | locksmith | Registers a building for the account named `owner` |
| `GET /buildings` | locksmith | Lists every building |
| `GET /me/owned`, `GET /me/signed-for` | signed in | Lists your own buildings |
| `GET /buildings/:id` | its people | Shows a building |
| `DELETE /buildings/:id` | locksmith | Removes it. Gets 409 `building_in_use` if it has a pattern or a signatory |
| `PUT`, `DELETE /buildings/:id/signatories/:name` | owner | Appoints or removes a signatory |
| `GET /buildings/:id/signatories` | its people | Lists them |
| `POST /buildings/:id/patterns` `{code}` | locksmith | Registers a pattern, with a limit of 0 |
| `DELETE /patterns/:code` | locksmith | Removes it and frees its code. Gets 409 `pattern_in_use` if it has a request, ever had a key, is retired or is another's replacement |
| `PUT /patterns/:code/limit` `{limit}` | owner | Sets its copy limit |
| `PUT /patterns/:code/replacement` `{code}` | owner | Orders another of the building's patterns as its replacement |
| `DELETE /patterns/:code/replacement` | owner | Cancels any order |
| `POST /patterns/:code/retire` `{replacement}` | locksmith | Retires it for good, and asks for its holders' new keys |
| `GET /buildings/:id/patterns` | its people | Lists each `limit`, how many keys are out, as `unreturned`, how many are `written_off`, and any `replacement` and `retired` |
| `POST /requests` `{pattern, holder}` | its people | Asks for one copy |
| `GET /requests/:id` | its people | Shows if it's `pending`, `approved`, `lapsed` or `issued` |
| `GET /buildings/:id/requests` | its people | Lists the requests that have no key yet. `?holder=` picks one holder |
| `POST /requests/:id/approve` | signatory | Approves it |
| `POST /buildings/:id/approve` `{requests}` | signatory | Approves 1 to 200 different requests, or none, with the refusal of the first that can't be |
| `DELETE /requests/:id` | its people | Withdraws or declines it |
| `POST /requests/:id/issue` `{serial, holder}` | locksmith | Issues its key |
| `GET /keys/:serial` | its people | Shows a key, and who recorded each step and when |
| `POST /keys/:serial/lost` | its people | Reports it lost, which frees no place |
| `POST /keys/:serial/written-off` | owner | Writes off a lost key, which is then no longer out but still takes its place |
| `POST /keys/:serial/returned`, `/destroyed` | locksmith | Records that, which frees its place |
| `GET /buildings/:id/holdings` | its people | Lists the held and lost keys that open a door, by holder, or with `?retired=true` those of retired patterns. `?holder=` picks one holder |
| `GET /buildings/:id/keys` | its people | Lists every key that was ever issued. `?holder=` picks one holder |

A list is `{"items": […], "next": …}`. Pass `next` as `?from=` for the following page, and `?limit=` for up to 200 items in place of 50.

At an issue and in a retirement, two names are one holder if Unicode calls them canonically equivalent, as "José" is whether it's typed with é or with e and an accent. Any other difference counts, so "Di" and "di" are two holders. A key takes its request's spelling.

A search by `?holder=` ignores case, spacing and invisible characters such as direction marks. It takes a tab or a line break for a space, and ’, ‘ and ʼ for the plain apostrophe. Accents and other punctuation still count, so "Jose" doesn't find "José", nor "ONeil" "O'Neil".

**When someone leaves,** search both `GET /buildings/:id/keys?holder=` and `GET /buildings/:id/requests?holder=`, and withdraw any open requests, or they can still be issued. The holdings aren't enough, since they have no requests, and no written-off key, which may still open a door. If the name may have been spelled another way, read the unfiltered lists too.

A refusal is `{"error": CODE, "message": …}`. An issue is refused with 409 and `already_issued`, `not_approved`, `approval_lapsed`, `wrong_holder`, `serial_taken` or `limit_reached`, checked in that order. To retry a change to the register safely, send it with the same `Idempotency-Key` header.

There may be no room to remember that key, if the store is full or the account has sent 100,000 in a day. Most changes then get 507 or 429. But lowering a limit, removing a signatory, cancelling an order and dismissing a locksmith are made anyway, and **a repeat is then a new change.** So it would remove a signatory who had been appointed again in between.

## What's proved, and what's tested

These are proved of every change that any route makes, and checked again as each is saved (src/rules.stet):

- A key is issued only if its approver is a signatory of that building at that moment, under the appointment in which they approved.
- One approval gets one key, of the pattern that was approved, and under exactly the name that was approved.
- No key is issued over its pattern's limit. Every key that's neither returned nor destroyed counts, even if it's written off, and only its return frees a lost key's place.
- A serial number's record is never removed or given to another key. It can only gain a loss, a write-off, a return and a destruction, and none of its stamps ever changes.
- Only a building's owner writes off its keys, and only those that were already reported lost and are neither returned nor destroyed.
- Only the owner changes a building's signatories and limits. Only a signatory approves, and in their own name. Only a locksmith registers or removes a building or a pattern, or records an issue, a return or a destruction.
- No pattern is removed while it has a request, or once it has had a key. No building is removed while it has a pattern or a signatory. A pattern that's registered starts with a limit of 0, even if its code was used before.
- Only the owner orders a replacement or cancels the order. It names another pattern of the same building, which can't be removed while it's named.
- Only a locksmith retires a pattern, for the replacement that its owner had already ordered. A retired pattern is never changed or removed, and gets no request, approval or key.
- Every new request starts with no approval, so none carries over to a replacement.
- Only a building's people ask for a key, withdraw a request, undo an approval or report a loss.
- A request, an approval, an issue, a loss, a write-off, a return, a destruction and a retirement are each stamped with the caller's name and the time of that change.

It's also proved that every key and every request keeps its pattern and its building: a new register has none without them, and no change takes them away.

It's proved too that no route changes an existing account's role unless it has checked that the caller is the manager, and that none changes it to manager. package.stet forbids the library's calls that rename or remove an account, set another's password, or keep a token after a change of password.

These are proved of the function that does each route's work. That the route calls it with what was sent, and sends back its answer, is only tested. "Isn't refused" means that the register's rules don't refuse it. The server still may, as with 507 when the store is full, or 429 after too many changes with an `Idempotency-Key`.

- **What's due is done.** An appointment, a new limit, a request, an approval, a withdrawal, an issue, a loss, a write-off, a return or a destruction that meets its conditions isn't refused, and takes effect. An issued key is for the request, the serial number and the holder that the locksmith gave, in that spelling or an equivalent one. A new signatory is listed under their account's name.
- **Removing** a signatory, an unused pattern or an unused building isn't refused if the caller has that right. It removes that one and no other.
- **An order, or its cancellation,** that meets its conditions isn't refused, and changes no other pattern and nothing else about its own.
- **A retirement** that a locksmith makes on a standing order, with neither pattern retired, can be refused only as `too_many_requests`. It stamps that pattern, changes no limit, leaves it no open request, and keeps every other request as it was. Who gets a new request, and how many are too many, are only tested. Just the step that subtracts what each holder already has, and keeps their old spelling, is proved.
- **Approving together** isn't refused if the caller signs for the building, and each request is a different one of the building's that could be approved alone. Each then has the caller's approval, and no other request has changed. Which refusal is sent, and that it saves nothing, are only tested.
- **A signatory's removal, a new limit and a cancelled order ask the store to save them even if it's full.** That it then does is only tested, by filling the built server's memory (test/stops_in_full_store.stet), and so is that these and a dismissal go through when their `Idempotency-Key` can't be remembered (test/stops.stet). A disk that refuses every write refuses these too.
- **An outsider gets 404** (src/privacy.stet). Someone who has no part in a building gets the same 404 as for a record that doesn't exist, if they name it or one of its patterns, requests or keys in a path, or send `POST /requests` for one of its patterns. If they name its pattern as a replacement in their own building, or its request in a list to approve there, it's proved that they're refused, but only tested that they get that 404. Nothing is proved about timing.
- **A building's lists** of signatories, patterns, requests and issued keys have no other building's rows.
- **A search of a building's keys or open requests** has no other holder's rows. Which names are one holder's is only tested, and so is that the search leaves none of their rows out, though that's proved of the indexes that it's read from.
- **A pattern's `unreturned` and `written_off`** add up to the number of keys that count against its limit, and `written_off` counts just those that are written off and not yet back.
- **No key is in both lists of holdings.** The retired list has only retired patterns' keys, and the other has none of them. That they show every key that's out, and none that isn't, is only tested, though it's proved of the index that they're read from.

These rules are proved only because the code checks for them on every call, and would answer 500 if the check failed:

- An approval stays lapsed, whoever is appointed later. Each appointment checks that no approval already has its id.
- A building's holdings have no other building's keys.
- A retired pattern gets no approval or key. Each of those checks that its request's pattern isn't retired, though it's proved that a retirement leaves no such request.
- A retirement's new requests are for another pattern of the same building. That's proved of the owner's order, and checked again as it's carried out.

The proofs trust the server library for sign-in, for its tables and their saving, and for running changes one at a time. They leave it to the Unicode library to say which names are equivalent. They don't cover a call that panics. These are only tested:

- Locksmiths who work at once; a removal, a dismissal or a lowered limit during an issue; the removal of a pattern or a building as something is added to it; a retirement during an issue, another retirement or a change to its order; a write-off during the key's return or another write-off; and crashes, power cuts and a full disk.
- That the replies about someone's own building don't depend on another's keys, as through a count or an order. The tests compare what's sent, with and without a secret, to another building's people, a removed signatory, a dismissed locksmith and a caller who isn't signed in.
- Who may see `GET /buildings` and `GET /accounts`, and that the `/me` lists have only the caller's own buildings.
- That a change sent again under the same `Idempotency-Key` isn't made twice, and that someone who has lost their part can't have an old reply sent again. The library remembers each one for a day if it has room, and after that a repeat is a new change.
- Signing in, that logging out ends a token, and that whoever can join can be given each part.
- Changing a password, which the library does: that it takes the old one, slows guesses, and shuts out the old password and every earlier token, even with a login or another change under way, after a crash, or with the store full.
- That hiring, dismissing, and registering a building or a pattern work when they should.
- That "ab-1" and "AB-1" are one serial number, that a search finds a holder whatever the case, spacing, direction marks, other invisible characters or shape of apostrophe, and that a name that looks blank is refused.
- The rest of what replies and lists contain, that a list leaves nothing out and has nothing that was removed, and the quota of signatories. test/issuing_at_full_size.stet has the built server issue 9,000 keys from 10,000 requests, 64 at a time, and then kills it. test/rekeying_at_full_size.stet has it rekey 10,000 holders twice, and write off all of their keys.
