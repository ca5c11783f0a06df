# Notes

## Open questions about the spec
There are none.

## Rules that must always hold
1. Every accepted carrier has both halves inside one block that the current plan licenses for its area, exactly the duplex spacing apart.
2. No two accepted carriers in one area overlap.
3. A new plan revokes exactly the carriers that break it, and a withdrawal exactly the named station's accepted carriers. Every other declaration and revocation stays as it was.
4. A station is told of each of its revocations, and why, even if it was offline at the time or the server has restarted, unless the carrier is restored before it signs in.
5. Whatever the server has confirmed is still so after a restart, and a request that it refused changes nothing.
6. A station that doesn't read never holds up the others.
7. Only an engineer changes the plan or the proposal, tries a plan, or withdraws or restores a station's carriers, and only a station announces, retunes or drops its own carriers.
8. Trying, proposing or cancelling a plan never changes the current plan, a declaration or a revocation.
9. A station that has read all it was sent holds a warning for exactly those of its carriers that break the proposal, even after being offline or a restart.
10. `ENACT` loads only a proposal that its session has made or been shown, with no `COMMIT` accepted since it was made. It revokes exactly the carriers at risk, and never more than its limit.
11. A restore changes nothing but the named station's revoked carriers, and never leaves one revoked for the sake of bringing back one that was revoked earlier.
12. No block that's no wider than its draft's spacing is ever committed or proposed.

## Other rules
### Plans
- Before the first plan, nothing is licensed. A plan with no blocks is allowed, and revokes everything.
- An area's blocks may overlap or be repeated, and blocks that touch aren't joined into one. `SHOW` gives the areas in the order that they were first named, and each one's blocks in the order sent.
- A block that's 1 kHz wider than the spacing is accepted, though even the narrowest carrier needs 2 kHz.
- A `BLOCK` with several mistakes gets the first that's true of: `bad-request`, `not-allowed`, `out-of-order`, `block-too-narrow`, `too-many-blocks`.
- A draft belongs to its session, and is gone after `COMMIT` or `PROPOSE`, whatever the reply. If two engineers commit, the later plan stands. `WITHDRAW`, `RESTORE`, `CANCEL` and `ENACT` take effect at once, even while a draft is open.

### Carriers
- Either half may be the higher one, since some bands have the uplink on top, and a carrier's own halves may overlap.
- Carriers whose edges only touch don't overlap, and a carrier may reach a block's edge. An odd bandwidth puts the edges on half a kilohertz, and nothing is rounded in a carrier's favour.
- An uplink that overlaps another carrier's downlink counts as an overlap, and so do two carriers of one station.
- Announcing or retuning a carrier with the numbers that it already has succeeds, changes nothing and sends no new `WARNING`.
- A station's carriers stay declared while it's offline.
- Announcements, retunes and restores are judged by the current plan alone, so a carrier at risk keeps its spectrum, and is in `LIST`.
- `LIST` and `IMPACT` sort names by their bytes, so `North` comes before `east`.

### Revocations
- A revoked carrier's spectrum is free at once. The carrier isn't in `LIST`, but counts toward its station's 256.
- It stays revoked, with its first reason, until it's dropped or restored, however long that takes and even if a later plan would allow it. A plan, a withdrawal or a restore that leaves it revoked doesn't count it or send it again.
- Revocations belong to the name `area/station`, so a replacement of the same name is sent them.
- `WITHDRAW`, `RESTORE` and `IMPACT area` take any valid name, even one that's in no token file or plan.
- A restore goes by each carrier's latest revocation, even across restarts.

### Sessions
- A station has one session, and a new one replaces the old.
- A name may have several tokens. The server won't start if a name has both role 1 and role 2, or neither. A token with any other role gets `BYE bad-token`.
- After `HELLO`, a station's revocations come before its warnings.
- A client has 10 s to send its `HELLO`, however long the server takes to get to it, and may then be silent for any length of time. Past 10,000 connections, new clients wait.
- A client is too slow once 256 KiB of output (16 MiB for an engineer) is waiting beyond what the system's socket buffers hold, or once output has waited there for 30 s with none being read.
- Clients take turns, of at most 8 requests each. A turn also ends at a `PROPOSE`, a `SHOW PROPOSED`, a `CANCEL` or a `RESTORE`. Requests that are sent together are judged as if sent one at a time.
- A name has 1 to 32 letters, digits, `-`, `_` or `.`, and case matters. A number, even `ENACT`'s limit, is from 0 to 3,000,000,000, a bandwidth is at least 1, and a block's low edge is below its high one. A plan has at most 10,000 blocks.
- A line ends in LF or CR LF, has at most 512 bytes with that ending, and can't be blank. It may have extra spaces or tabs around its words, and a number may have leading zeros.

### Failures
- If it's unknown whether an engineer's request was saved, the engineer gets `BYE unavailable`. So does each station that it may concern, which learns what happened by signing in again: the named one for a withdrawal or a restore, and otherwise all of them.
- A station whose revocations and warnings can't be looked up as it signs in gets `BYE unavailable`.
- A `PROPOSE` or `SHOW PROPOSED` that gets `try-later` doesn't count as seeing the proposal.
- When memory is short, from about 70% of the limit, `ANNOUNCE` gets `try-later`, even a repeated one. All other requests still go through, and drops make room again.

### Data from earlier releases
- A plan or a proposal that was saved before `block-too-narrow` existed keeps its narrow blocks. They're shown with the rest, and have to be left out to send that plan again. Such a proposal can still be enacted.
- A proposal that was saved before `plan-changed` existed counts as newer than its plan.
- Revocations that were saved before their order was recorded count as made by one request, before any new one.

### The log
- Each of `COMMIT`, `PROPOSE`, `CANCEL`, `ENACT`, `WITHDRAW` and `RESTORE` has a line, with the engineer, any station and any refusal, even if it changes nothing. So does each carrier that's revoked, restored or left revoked. `IMPACT` and warnings aren't logged.
- If several accepted carriers are in the way of a restore, its `left revoked` line names just one of them.
- The log isn't the record. Its lines are dropped if they aren't read in time, and a crash just after a save can lose that change's lines.
