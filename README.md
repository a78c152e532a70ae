# Restricted key issue register

A restricted key may be copied only with permission. This is an HTTP service in which a locksmith shop records each such copy: who approved it, who holds it and what became of it. It refuses a copy that has no current approval, that would go over the limit, or whose serial number was used before.

- A **building** is one set of locks, and a **pattern** is one cut of key for those locks, with a code such as MH-A.
- The **owner** of a building appoints its signatories, and sets a **limit** on the copies of each pattern.
- A **signatory** approves requests for that building's keys. If the owner removes them, their unused approvals **lapse** for good.
- A **holder** is the person whom a key is for. That's just a name, and needs no account.
- A **locksmith** works for the shop. Locksmiths register buildings and patterns, issue keys, and record their return or destruction. The shop's **manager** hires them, and is one too.

A key is **out** while it's held or lost. It **counts** against its pattern's limit until it's returned or destroyed, even if the owner has written it off. Each step in its record has a **stamp**, which says who took that step and when.

## Issuing a first key

Build the server, and start it. The two settings create the manager's account.

    stet build
    MANAGER_NAME=manager MANAGER_PASSWORD='a long password' tmp/main

Then run this in another terminal, which needs curl 7.82 or later and Python 3. Olga owns Mill House, Sam signs for it, and Hana is to have a key.

```sh
call() { curl -sS -X "$2" "127.0.0.1:8080$3" -H "Authorization: Bearer $1" --json "${4-}" -w '\n'; }
field() { python3 -c "import json, sys; print(json.load(sys.stdin)['$1'])"; }
token() { curl -sS "127.0.0.1:8080/$1" --json '{"name": "'$2'", "password": "a long password"}' | field token; }

# The manager logs in, and Olga and Sam make their accounts.
shop=$(token login manager) olga=$(token join olga) sam=$(token join sam)

# The shop registers the building and its pattern. Olga sets a limit, and appoints Sam.
mill=$(call $shop POST /buildings '{"name": "Mill House", "owner": "olga"}' | field id)
call $shop POST /buildings/$mill/patterns '{"code": "MH-A"}'
call $olga PUT /patterns/MH-A/limit '{"limit": 3}'
call $olga PUT /buildings/$mill/signatories/sam

# A key is asked for, approved and issued.
request=$(call $shop POST /requests '{"pattern": "MH-A", "holder": "Hana Ito"}' | field id)
call $sam POST /requests/$request/approve
call $shop POST /requests/$request/issue '{"serial": "MH-0001", "holder": "Hana Ito"}'

# Hana loses it. Olga reports that, and sees who holds what: the one key, whose status is "lost".
call $olga POST /keys/MH-0001/lost
call $olga GET /buildings/$mill/holdings
```

## Rekeying a building

This goes on from there. Hana's key is missing, so the locks are changed from MH-A to MH-B. Di holds a key too, and Hana has asked for another.

```sh
request=$(call $shop POST /requests '{"pattern": "MH-A", "holder": "Di Ash"}' | field id)
call $sam POST /requests/$request/approve
call $shop POST /requests/$request/issue '{"serial": "MH-0002", "holder": "Di Ash"}'
call $olga POST /requests '{"pattern": "MH-A", "holder": "Hana Ito"}'

# The shop registers the new pattern. The owner sets its limit, and orders it.
call $shop POST /buildings/$mill/patterns '{"code": "MH-B"}'
call $olga PUT /patterns/MH-B/limit '{"limit": 3}'
call $olga PUT /patterns/MH-A/replacement '{"code": "MH-B"}'

# The locks are changed. This answers "new_requests": 2, for Di's key and Hana's request.
call $shop POST /patterns/MH-A/retire '{"replacement": "MH-B"}'

# A signatory approves them together, and the shop issues the keys.
request_of() {
  call $sam GET /buildings/$mill/requests |
    python3 -c "import json, sys; print(*[r['id'] for r in json.load(sys.stdin)['items'] if r['holder'] == '$1'])"
}
di=$(request_of 'Di Ash') hana=$(request_of 'Hana Ito')
call $sam POST /buildings/$mill/approve '{"requests": ["'$di'", "'$hana'"]}'
call $shop POST /requests/$di/issue '{"serial": "MH-0003", "holder": "Di Ash"}'
call $shop POST /requests/$hana/issue '{"serial": "MH-0004", "holder": "Hana Ito"}'

# Di hands in her old key. The holdings are the two new ones, and only the lost one is left to collect.
call $shop POST /keys/MH-0002/returned
call $olga GET /buildings/$mill/holdings
call $olga GET "/buildings/$mill/holdings?retired=true"
```

A retirement withdraws the old pattern's open requests. Each holder then gets a pending request for each held key and open request that they had of the old pattern, less those that they have of the replacement. The request takes a spelling that they had on the old pattern. A lost key counts on neither side, so ask for its replacement yourself. Neither limit changes.

It's refused with 409 and `not_ordered`, `pattern_retired` or `too_many_requests`, checked in that order. Afterwards, asking for a key of the retired pattern, setting its limit, changing or cancelling its order, or naming it as a replacement gets 409 `pattern_retired`. Its keys show its `retired` stamp, and can still be reported lost, written off, returned and destroyed.

## Writing off a lost key

Hana's old key never turns up, so the owner closes the matter, and nothing is left to collect.

```sh
call $olga POST /keys/MH-0001/written-off
call $olga GET "/buildings/$mill/holdings?retired=true"
```

The key's `status` is then `written_off`, and it has a stamp of that name. It's no longer out, so it leaves the holdings and its pattern's `unreturned`. A key that isn't lost gets 409 `key_is_held`, `key_is_returned`, `key_is_destroyed` or `key_is_written_off`.

**A write-off frees no place under the copy limit,** since the key may still open the door. A pattern shows how many of its keys have that status as `written_off`, and what counts against its `limit` is that plus `unreturned`. To allow another copy, raise the limit.

If the key turns up, a locksmith records its return as usual, and it keeps the stamp. Until then, reporting it lost or recording its destruction gets 409 `key_is_written_off`.

## Running it for a shop

Use the program that `stet release` proves, tests and writes to out/main. It listens on `HOST` (127.0.0.1) and `PORT` (8080), and keeps its data in the folder `DATA` (data). Set `HOSTS` to its public names if it has any. The two `MANAGER_` settings are only needed the first time, and don't undo a change of the manager's password.

- Keep backups. A data file that's cut short, or an older copy, forgets the later serial numbers and removals, so those have to be entered again.
- A signatory's approvals outlast a change of password, until the owner removes that signatory.
- A manager can't be shut out, even by starting with another `MANAGER_NAME`.
- Nobody can set another's password, not even the manager, so a forgotten one can't be reset.
- It speaks plain HTTP, so put it behind a proxy that has TLS and sends `X-Forwarded-For`, and set `STET_BEHIND_PROXY=https`. Without that setting all callers count as one address, and anyone can keep an owner from logging in by sending wrong passwords.
- The data is held in memory too. If you limit that, by `STET_MEMORY` or a container, allow at least 512M. At 128M a single signatory can fill the store for everyone. With less than 112M nobody can log in once the store is full, and at 32M a full server stops answering.

NOTES.md has the smaller rules, such as what a name or a serial number may be.

## Routes

Bodies are JSON. Send the token from `/join` or `/login` as `Authorization: Bearer TOKEN`. "Its people" are a building's owner, its signatories and the shop's locksmiths. Anyone else gets 404 for its records.

| Route | Who | What it does |
|-|-|-|
| `POST /join`, `POST /login` `{name, password}` | anyone | Returns a `token`. A new account has no rights |
| `POST /logout` | signed in | Ends that token |
| `POST /password` `{old_password, new_password}` | signed in | Changes your own password, ends all of your tokens, and returns a new `token` |
| `GET /healthz` | anyone | Says that the server is up |
| `GET /accounts` | manager | Lists the accounts and their roles |
| `PUT`, `DELETE /locksmiths/:name` | manager | Hires or dismisses a locksmith |
| `POST /buildings` `{name, owner}` | locksmith | Registers a building for the account named `owner` |
| `GET /buildings` | locksmith | Lists every building |
| `GET /me/owned`, `GET /me/signed-for` | signed in | Lists your own buildings |
| `GET /buildings/:id` | its people | Shows a building |
| `DELETE /buildings/:id` | locksmith | Removes it. Gets 409 `building_in_use` if it has a pattern or a signatory |
| `PUT`, `DELETE /buildings/:id/signatories/:name` | owner | Appoints or removes a signatory |
| `GET /buildings/:id/signatories` | its people | Lists them |
| `POST /buildings/:id/patterns` `{code}` | locksmith | Registers a pattern, with a limit of 0 |
| `DELETE /patterns/:code` | locksmith | Removes it and frees its code. Gets 409 `pattern_in_use` if it has a request, ever had a key, is retired or is another's replacement |
| `PUT /patterns/:code/limit` `{limit}` | owner | Sets its copy limit |
| `PUT /patterns/:code/replacement` `{code}` | owner | Orders another of the building's patterns as its replacement |
| `DELETE /patterns/:code/replacement` | owner | Cancels any order |
| `POST /patterns/:code/retire` `{replacement}` | locksmith | Retires it for good, and asks for its holders' new keys |
| `GET /buildings/:id/patterns` | its people | Lists each `limit`, how many keys are out, as `unreturned`, how many are `written_off`, and any `replacement` and `retired` |
| `POST /requests` `{pattern, holder}` | its people | Asks for one copy |
| `GET /requests/:id` | its people | Shows if it's `pending`, `approved`, `lapsed` or `issued` |
| `GET /buildings/:id/requests` | its people | Lists the requests that have no key yet. `?holder=` picks one holder |
| `POST /requests/:id/approve` | signatory | Approves it |
| `POST /buildings/:id/approve` `{requests}` | signatory | Approves 1 to 200 different requests, or none, with the refusal of the first that can't be |
| `DELETE /requests/:id` | its people | Withdraws or declines it |
| `POST /requests/:id/issue` `{serial, holder}` | locksmith | Issues its key |
| `GET /keys/:serial` | its people | Shows a key, and who recorded each step and when |
| `POST /keys/:serial/lost` | its people | Reports it lost, which frees no place |
| `POST /keys/:serial/written-off` | owner | Writes off a lost key, which is then no longer out but still takes its place |
| `POST /keys/:serial/returned`, `/destroyed` | locksmith | Records that, which frees its place |
| `GET /buildings/:id/holdings` | its people | Lists the held and lost keys that open a door, by holder, or with `?retired=true` those of retired patterns. `?holder=` picks one holder |
| `GET /buildings/:id/keys` | its people | Lists every key that was ever issued. `?holder=` picks one holder |

A list is `{"items": […], "next": …}`. Pass `next` as `?from=` for the following page, and `?limit=` for up to 200 items in place of 50.

At an issue and in a retirement, two names are one holder if Unicode calls them canonically equivalent, as "José" is whether it's typed with é or with e and an accent. Any other difference counts, so "Di" and "di" are two holders. A key takes its request's spelling.

A search by `?holder=` ignores case, spacing and invisible characters such as direction marks. It takes a tab or a line break for a space, and ’, ‘ and ʼ for the plain apostrophe. Accents and other punctuation still count, so "Jose" doesn't find "José", nor "ONeil" "O'Neil".

**When someone leaves,** search both `GET /buildings/:id/keys?holder=` and `GET /buildings/:id/requests?holder=`, and withdraw any open requests, or they can still be issued. The holdings aren't enough, since they have no requests, and no written-off key, which may still open a door. If the name may have been spelled another way, read the unfiltered lists too.

A refusal is `{"error": CODE, "message": …}`. An issue is refused with 409 and `already_issued`, `not_approved`, `approval_lapsed`, `wrong_holder`, `serial_taken` or `limit_reached`, checked in that order. To retry a change to the register safely, send it with the same `Idempotency-Key` header, which is remembered for a day.

There may be no room to remember that key, if the store is full or the account has sent 100,000 in a day. Most changes then get 507 or 429. But lowering a limit, removing a signatory, cancelling an order and dismissing a locksmith are made even then, unless the disk refuses every write. **A repeat is then a new change,** so it would remove a signatory who had been appointed again in between.

## What's proved, and what's tested

**SPEC.md's three promises are proved** of every change that any route makes, and checked again as each is saved (src/rules.stet).

1. A key is issued only if its approver is a signatory of that building at that moment, under the appointment in which they approved. One approval gets one key, of the pattern and under the name that were approved.
2. No key is issued over its pattern's limit. Lost and written-off keys count until they're returned.
3. A serial number's record is never removed or given to another key, and none of its stamps ever changes.

It's proved of every change too that:

- Only someone whom the table of routes names changes a building, its signatories, patterns, requests or keys. Each new stamp has the caller's name and the change's time.
- Every key and request keeps its pattern and its building. A pattern starts with a limit of 0, a request starts with no approval, and only a lost key is written off.
- A pattern is retired only for the replacement that its owner ordered. It then never changes, and gets no request, approval or key.
- An existing account's role changes only after a check that the caller is the manager, and never to manager. package.stet also forbids the calls that rename or remove an account, or set another's password.

**Other proofs are about the function behind a route.** That the route passes on what was sent, and sends back the answer, is only tested. The server may also refuse a change that the function accepts, as with 507 or 429.

| What's proved | What's only tested |
|-|-|
| An appointment, limit, order, cancellation, request, approval, withdrawal, removal, issue, loss, write-off, return or destruction that meets its conditions takes effect. | Hiring, dismissing and registering work when they should, and signatories have a quota. |
| A valid list of approvals is accepted, and changes just those requests. | A bad list gets the right refusal, and saves nothing. |
| A retirement that's due is refused only as `too_many_requests`. It changes no limit, withdraws just that pattern's open requests, and subtracts one list of holders from another correctly. | The right holders are on those lists, and it refuses just when the requests are too many. |
| Removing a signatory, setting a limit and cancelling an order ask the store to save them even if it's full. | The store then does. These and a dismissal go through when their `Idempotency-Key` can't be remembered. |
| An outsider who names a building or one of its records, in a path or in `POST /requests`, gets the same 404 as if it didn't exist. One who names it in an order or a list of approvals is refused. | That last refusal is the same 404, and no other reply depends on another building's keys. Timing is neither proved nor tested. |
| A building's lists of signatories, patterns, requests and keys have no other building's rows. A search of its keys or requests has no other holder's, and no key is in both lists of holdings. | The lists and searches leave nothing out, and the holdings have just the keys that are out. The proofs of that stop at the indexes behind the searches and the holdings. |
| A pattern's `unreturned` and `written_off` add up to the keys that count, and `written_off` is right. | The rest of each reply is right, including who may see `/buildings`, `/accounts` and the `/me` lists. |

**Four rules are checked on every call,** and their proofs rest on a check that would answer 500. A lapsed approval stays lapsed, the holdings have no other building's keys, a retired pattern gets no approval or key, and a retirement's new requests are for another of the building's patterns.

**The proofs stop at the libraries,** and don't cover a call that panics. They trust the server library to sign callers in, to save its tables and to run changes one at a time, and the Unicode library to say which names are equivalent. So these are only tested:

- Two locksmiths at once can't both take the last place, and the rules hold in other races, and through crashes, power cuts and a full disk.
- Logging out or changing a password shuts out the old tokens or password.
- A repeat with the same `Idempotency-Key` isn't made twice, and shows nothing to someone who has lost their part.
- The right spellings are taken for one serial number or, in a search, one holder, and a blank name is refused.

The tests also compare the server with a plain model (src/model.tests), and the scripts in test/ run the built server with 10,000 requests and with a full store. To check it all, run `stet prove` and `stet test --scripts`.
