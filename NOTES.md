# Notes

## Open questions about the spec
None.

## Rules that must always hold
1. A feature or a bed is never advertised as something narrower than it is. A pool never becomes a private pool.
2. A description has only whole sentences. No portal gets an edition without every notice, whole, in that edition's language and within its limit.
3. A villa is never advertised as sleeping more people than its confirmed beds do, and no bed is counted twice.
4. The beach is never advertised as nearer than it is.
5. A portal only gets the facts, text and translations that the villa's owner has confirmed, and only if they meet its required fields and length limits.
6. No portal gets a title or a description with a word that it bans.
7. On a portal that lists languages, an edition's title and description are wholly in the one that it names, which the portal listed.
8. A draft's translation is of one of that draft's own titles, sentences or notices, and obeys every rule for that text.
9. An edition says all that its portal allows, and has truthful words and room for, in the edition's language. Each fact that it doesn't state in full is reported as lost or missing, and no other fact is reported as lost.
10. A portal is told whenever one of its editions changes or is taken down.
11. A portal's definition is only changed by a request that names its current revision. It never takes down more editions than the manager allowed, and a refused one changes nothing.
12. From an owner's dismissal until they confirm again, no portal is given their villa.
13. A finished dismissal that's repeated under its idempotency key, while that key lasts, changes nothing.
14. An owner sees only their own villas, and a portal only its own feeds.
15. Nobody is made a manager through a token alone.
16. Data that an earlier build saved still opens.

## Other rules

### Drafts and confirmations
- A draft has up to 10 titles, 100 beds, 100 features, 200 sentences and 200 notices.
- A sentence's closing mark may be followed by a closing quote or bracket.
- The ten languages that a draft may be translated into are counted over all of its entries. An entry's `into` may be empty.
- If a text is both a title and a sentence or notice, its translations obey the rules for both.
- A draft is shown with `"translations": []`, and a portal with `"languages": []` or `"banned_words": []`, if it has none.
- A villa's owner has to have the owner's role, so staff can't confirm their own drafts. If a villa changes hands, it's deleted and drafted again.
- An edit or a confirmation that names an older revision gets 409 `stale_revision`.
- A confirmation that's repeated under the same `idempotency-key` gets 409 `already_done`, since its reply isn't kept.

### Portals
- A portal has up to 300 feature categories and 20 bands.
- A portal can't have two feature categories that mean the same, but one code may have several meanings. Its bed categories can't repeat a code or a meaning, and its bands can't give one code to two distances.
- A portal may repeat a banned word, and each entry counts toward the 50. They're shown as they were sent.
- A portal can't be deleted. To stop working with one, withdraw its editions and revoke its keys.

### Editions
- Lengths are in Unicode code points.
- A title and all of the notices have to fit, whatever the portal requires. Notices alone don't meet a required description.
- A description is only missing if it's required, so a portal that doesn't require one may get a language in which none of the sentences is translated.
- Sleeping places count every confirmed bed, even one that the portal has no category for.
- A code that has several meanings states only what they all do. So a sauna that's listed as WELLNESS, which also covers hot tubs, is reported as a loss. And if LUXURY means a private pool or a sauna, a private pool is listed as POOL too.
- A ban ignores case by Unicode's full folding, so banning "straße" bans "STRASSE" and "strasse". A combining dot above an i is ignored, whatever other accents it has.
- To a ban, an accent counts the same whether it's typed with its letter or as a combining mark after it. Any visible mark after a letter or a number is part of that word. An invisible mark, such as a variation selector, ends the word in the text as written.

### Releases and feeds
- A release gets 409 `unconfirmed` or `incomplete` if it can't be made. What's merely lost doesn't stop it.
- Repeating a release, a withdrawal, a confirmation or a portal's definition adds nothing to the feeds.
- Removal notices are kept for good, and don't say why. A feed position that's beyond the latest news gets 409 `unknown_position`.

### People
- Managers are trusted. Any of them can invite an owner or an agent again, use the code themselves, and act as that person until they're next invited or dismissed.
- A person's role never changes. A manager can dismiss anyone but themselves, and can't invite another manager again. So a manager whose code has expired, or who has lost their password, needs a new name.
- An invitation works once, for a week, and ends if the invitee or the manager who gave it is dismissed.
- A `password` that's sent with an owner's or an agent's invitation isn't checked.
- Any `POST /people` under a used idempotency key gets 409 `already_done`, even for another name, since a request that may hold a password isn't kept for comparing.

### When memory is full
- A manager can still log in, a villa can still be taken off a portal, and an owner can still be dismissed. Other writes may get 507, and so may an owner's or an agent's login, so an owner who is logged out may have to ask a manager to retract their villa. `POST /join` gets 503.
- A batch of very long editions may get 503. A smaller `?limit=` works.
- After a restart with a memory limit that the data fills to over about 80%, dismissing an owner with very large drafts can fail.
