# Notes

## Open questions about the spec
1. **How can an event count "only against a roaming pool" if a charge reaches "every ancestor pool"?**
   Here a plan has one tree for each *allowance* that it was sold, such as `domestic` and `roaming`.
   A filter picks the tree, and the charge then reaches every level of that tree. So a member needs
   a cap in each tree that they may use, and is refused in any other.
2. **Who sets the root's limit?** Operator staff do, since it's what the household has bought. The
   holder sets every limit below it.
3. **May a limit be lowered below what's been used?** No, since "no pool's usage ever exceeds its
   limit". To stop someone now, lower their limit to what they've used, or remove their cap.
4. **Does usage follow a member or a pool that's moved?** No. It stays with the pools that it was
   recorded against.
5. **Is an event id unique to one meter, or to the network?** To the network, so an event that's
   sent again through another meter is still charged once. Meters have to choose ids that can't
   collide, such as UUIDs.
6. **When does a billing day begin?** At midnight UTC. An event belongs to the cycle in which it
   arrives, since the spec gives it no time of its own.
7. **Does "through the web" call for pages?** The spec asks for an HTTP service, so this is a JSON
   API, with no pages.

## Rules that must always hold
1. A charge is recorded against the member and every pool above them, or against none of them. It's
   refused whole if any one lacks headroom, and only then or if the member has no cap.
2. No pool or cap is ever used past its limit.
3. An event that fails every counting filter changes no balance.
4. Each pool's usage is the sum of the accepted charges recorded against it this cycle. So only the
   billing day clears it.
5. An event id that's sent twice is charged once.
6. A refused charge is kept, with what stopped it.
7. A holder reaches only their own plans, and can't give themselves more data than they bought.
