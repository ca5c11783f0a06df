# Notes

## Open questions about the spec
- A proposal that an earlier release saved may have a block that's too narrow. It isn't new, and none of `ENACT`'s four refusals fits, so it's loaded as it was shown, within the limit. Should rule 13 refuse it instead?
- A block that's exactly 1 kHz wider than the spacing is accepted, as was asked. But it holds no carrier either, since even the narrowest needs 2 kHz more than the spacing between whole-kilohertz edges. Should it be refused too?

## Rules that must always hold
1. Every accepted carrier has both halves inside one block that the current plan licenses for its area, exactly the duplex spacing apart.
2. No two accepted carriers in one area overlap.
3. A new plan revokes exactly the carriers that break it, and leaves every other declaration as it was.
4. A station is told of each of its revocations, withdrawn carriers included, and why, even if it was offline at the time or the server has restarted, unless the carrier is restored before it signs in.
5. Whatever the server has confirmed is still so after a restart, and a request that it refused changes nothing.
6. A station that doesn't read never holds up the others.
7. Only an engineer changes the plan or the proposal, tries a plan, or withdraws or restores a station's carriers, and only a station announces, retunes or drops its own carriers.
8. A withdrawal revokes exactly the named station's accepted carriers, and leaves every other declaration and revocation as it was.
9. Trying, proposing or cancelling a plan never changes the current plan, a declaration or a revocation.
10. A station that has read all it was sent holds a warning for exactly those of its carriers that break the proposal, even after being offline or a restart.
11. `ENACT` revokes exactly the carriers at risk, and never more than its limit.
12. A restore changes nothing but the named station's revoked carriers, and one that got its `OK` still stands after a restart.
13. No new plan or proposal has a block that's no wider than its spacing.
14. A restore never leaves a carrier revoked for the sake of bringing back one that was revoked earlier.
15. `ENACT` loads only a proposal that its session has made or been shown, with no `COMMIT` accepted since it was made.

## Other rules
- A `BLOCK` with several mistakes gets the first that's true of: `bad-request`, `not-allowed`, `out-of-order`, `block-too-narrow`, `too-many-blocks`.
- A plan or a proposal that an earlier release saved keeps its narrow blocks. They're shown with the rest, and have to be left out to send that plan again.
- Either half may be the higher one, since some bands have the uplink on top.
- A carrier's own halves may overlap.
- Carriers whose edges only touch don't overlap, and a carrier may reach a block's edge. An odd bandwidth puts the edges on half a kilohertz, and nothing is rounded in a carrier's favour.
- An uplink that overlaps another carrier's downlink counts as an overlap, and so do two carriers of one station.
- An area's blocks may overlap, and blocks that touch aren't joined into one.
- Before the first plan, nothing is licensed. A plan with no blocks is allowed, and revokes everything.
- If a carrier breaks the plan in several ways, the reason is the first of: area, spacing, blocks. A request is checked against the plan before anything else.
- A revoked carrier's spectrum is free at once, though a station that's offline may still be transmitting there.
- A revoked carrier stays revoked until it's dropped or restored, even if a later plan would allow it. It counts toward its station's 256 until it's dropped, and isn't in `LIST`, which is sorted by name.
- Announcing a carrier again with the same numbers succeeds, and changes nothing.
- A station's carriers stay declared while it's offline.
- `WITHDRAW` works on any valid name, whether the station is online, offline or not in the token file. Carriers that were already revoked keep their reason, and aren't counted or sent again. It's no ban: the station stays signed in, and may declare again.
- `RESTORE` works on any valid name too. It brings back all of the station's revoked carriers that fit, however long ago they were revoked. One that doesn't fit keeps its old reason, isn't counted or sent again, and may be brought back by a later `RESTORE`.
- A restore goes by each carrier's latest revocation, even across restarts. Revocations that an earlier release saved count as made by one request, before any new one.
- A withdrawal or a restore takes effect at once, even while the engineer has a draft open, and leaves the draft and the plan as they were.
- Revocations belong to the name `area/station`, and are kept until it drops them or they're restored. So a replacement of the same name is sent them, and a station that's moved to another area isn't.
- Everyone signs in by the token file, which gives each station its area.
- A station has one session, and a new one replaces the old. The token file is only read at the start.
- A name may have several tokens. The server won't start if a name has both role 1 and role 2, or neither. A token with any other role gets `BYE bad-token`.
- A draft belongs to its session, and is gone after `COMMIT` or `PROPOSE`, whatever the reply. If two engineers commit, the later plan stands.
- Announcements, retunes and restores are judged by the current plan alone. A carrier at risk keeps its spectrum, and is in `LIST`.
- A restored carrier that breaks the proposal is at risk, so its station is sent a `WARNING` for it, after the `RESTORED` lines.
- `COMMIT`, `WITHDRAW` and `RESTORE` leave the proposal standing. Of those, only `COMMIT` keeps it from being enacted, even if its plan is the current one or the proposal itself.
- A proposal that an earlier release saved counts as newer than its plan.
- `ENACT` never loads the engineer's own draft. A `PROPOSE` or `SHOW PROPOSED` that gets `try-later` doesn't count as seeing the proposal, and leaves what any session had seen as it was.
- `IMPACT` sorts names by their bytes, as `LIST` does, so `North` comes before `east`. `IMPACT area` takes any valid name, licensed or not.
- A retune to the same numbers sends no new `WARNING`. After `HELLO`, a station's revocations come before its warnings.
- If it's unknown whether a `COMMIT`, `PROPOSE`, `CANCEL` or `ENACT` was saved, every station is disconnected, so that it learns of any revocations and warnings by signing in again. If that's unknown of a withdrawal or a restore, just the named station is. The engineer is disconnected in both cases.
- When memory is short, from about 70% of the limit, `ANNOUNCE` gets `try-later`, even a repeated one. Retunes, drops, withdrawals, restores, new plans, `PROPOSE`, `CANCEL` and `ENACT` still go through, and drops make room again.
- The register is saved whole, which works up to about a quarter of the memory limit, and nothing stops it growing past that. README.md has the warning. A regional operator's register is far smaller.
- A client is too slow once 256 KiB of output (16 MiB for an engineer) is waiting beyond what the system's socket buffers hold, or once output has waited there for 30 s with none being read.
- Clients take turns, of at most 8 requests each. A turn also ends at a `PROPOSE`, a `SHOW PROPOSED`, a `CANCEL` or a `RESTORE`. Requests that are sent together are judged as if sent one at a time.
- A station whose revocations and warnings can't be looked up as it signs in gets `BYE unavailable`.
- A client has 10 s to send its `HELLO`, however long the server takes to get to it, and may then be silent for any length of time. Past 10,000 connections, new clients wait.
- A name has 1 to 32 letters, digits, `-`, `_` or `.`, and case matters. A number, even `ENACT`'s limit, is from 0 to 3,000,000,000, a bandwidth is at least 1, and a block's low edge is below its high one. A plan has at most 10,000 blocks. A line ends in LF or CR LF, has at most 512 bytes with that ending, and can't be blank. It may have extra spaces or tabs around its words, and a number may have leading zeros.
- The log has a line for each withdrawal, with the engineer and the station, even if it revokes nothing, and one for each revocation. It's the same for each restore, and each carrier that it brings back or leaves revoked. If several accepted carriers are in the way of one, its line names just one of them.
- The log has a line for each `PROPOSE`, `CANCEL` and `ENACT`, with the engineer and any refusal. `IMPACT` and warnings aren't logged.
- The log isn't the record. Its lines are dropped if they aren't read in time, and a crash just after a save can lose that change's lines.
