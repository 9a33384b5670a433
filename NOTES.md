# Notes

## Open questions about the spec
- **Who says what a portal's category means?** The manager does, in the agency's words. If they define the code `PRIVATE_POOL` as just a pool, the service can't tell.
- **What are the "separate feeds"?** Both readings are met: each portal has its own, and its editions and its removal notices are in two different ones.
- **Does an edition need a new release when the facts or the portal's definition change?** No. It follows the newly confirmed facts or the new definition at once, since the old one might overstate. If it then lacks something that the portal requires, it's removed, and needs a new release.
- **Who releases an edition?** An agent or a manager.

## Rules that must always hold
1. A feature or a bed is never advertised as something narrower than it is. A pool never becomes a private pool.
2. A shortened description has only whole sentences, and every mandatory notice.
3. A villa is never advertised as sleeping more people than its confirmed beds do.
4. The beach is never advertised as nearer than it is.
5. A portal only gets what the villa's owner has confirmed, and only if it meets that portal's required fields and length limits.
6. A portal is told whenever one of its editions changes or is taken down.
7. An owner sees only their own villas, and a portal only its own feeds.
