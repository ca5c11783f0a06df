# Notes

## Open questions about the spec
- **Do both halves have to be in the same block?** I read "both its halves lie wholly inside one block" as yes, which is the stricter reading. A paired licence, such as 880–890 MHz with 925–935 MHz, is then written as one block from 880 to 935 MHz, and the spacing of 45 MHz keeps carriers out of the gap. Written as two blocks, it licenses no carrier, so loading it that way revokes all of the area's, with no warning and no way back but to announce them again.
- **May the uplink be above the downlink?** The spec only says how far apart they are, so either may be the higher one.
- **May a carrier's own halves overlap,** because it's wider than the spacing? The spec only keeps two carriers apart, so it's accepted.
- **When is a revoked carrier's spectrum free?** At once, though a station that's offline may still be transmitting there.
- **Who may connect, and who says which area a station is in?** The spec doesn't say. Everyone signs in with a token, and the operator's token file gives each station its area.
- **Who drops the carriers of a station that's gone?** Only the station can. If it's removed from the token file or moved to another area first, they keep their spectrum until a plan revokes them, and nobody is told of that. The way out is to put its old line back and sign in as it. The alternative is a request for an engineer to drop them.
- **How much memory may the register use?** Announcements are taken up to about 70% of the limit. But past a quarter it can't be snapshotted, and near the top a plan that revokes everything takes the server over the limit. The alternatives are to refuse announcements much sooner, or to save it in rows (`state_machine.InRows`), which cures the first of those and changes the saved format.

## Rules that must always hold
1. Every accepted carrier has both halves inside one block that the current plan licenses for its area, exactly the duplex spacing apart.
2. No two accepted carriers in one area overlap.
3. A new plan revokes exactly the carriers that break it, and leaves every other declaration as it was.
4. A station is told of each of its revocations, and why, even if it was offline at the time.
5. Whatever the server has confirmed is still so after a restart, and a request that it refused changes nothing.
6. A station that doesn't read never holds up the others.
7. Only an engineer changes the plan, and only a station announces, retunes or drops its own carriers.

## Other rules
- Carriers whose edges only touch don't overlap, and a carrier may reach a block's edge. An odd bandwidth puts the edges on half a kilohertz, and nothing is rounded in a carrier's favour.
- An uplink that overlaps another carrier's downlink counts as an overlap, and so do two carriers of one station.
- An area's blocks may overlap, and blocks that touch aren't joined into one.
- Before the first plan, nothing is licensed. A plan with no blocks is allowed, and revokes everything.
- If a carrier breaks the plan in several ways, the reason is the first of: area, spacing, blocks. A request is checked against the plan before anything else.
- A revoked carrier stays revoked, even if a later plan would allow it. It counts toward its station's 256 until it's dropped, and isn't in `LIST`, which is sorted by name.
- Announcing a carrier again with the same numbers succeeds, and changes nothing.
- A station's carriers stay declared while it's offline.
- A station has one session, and a new one replaces the old. The token file is only read at the start.
- A name may have several tokens. The server won't start if a name has both role 1 and role 2, or neither. A token with any other role gets `BYE bad-token`.
- A draft belongs to its session, and is gone after `COMMIT`, whatever the reply. If two engineers commit, the later plan stands.
- If it's unknown whether a new plan was saved, every station is disconnected, so that it learns of any revocations by signing in again.
- When memory is short, `ANNOUNCE` gets `try-later`, even a repeated one. Retunes, drops and new plans still go through, and drops make room again.
- A client is too slow once 256 KiB of output (16 MiB for an engineer) is waiting beyond what the system's socket buffers hold, or once output has waited there for 30 s with none being read.
- Clients take turns, of at most 8 requests each.
- A station whose revocations can't be looked up as it signs in gets `BYE unavailable`.
- A client has 10 s to send its `HELLO`, however long the server takes to get to it, and may then be silent for any length of time. Past 10,000 connections, new clients wait.
- A name has 1 to 32 letters, digits, `-`, `_` or `.`, and case matters. A number is from 0 to 3,000,000,000, a bandwidth is at least 1, and a block's low edge is below its high one. A plan has at most 10,000 blocks. A line ends in LF or CR LF, has at most 512 bytes with that ending, and can't be blank. It may have extra spaces or tabs around its words, and a number may have leading zeros.
- The log isn't the record. Its lines are dropped if they aren't read in time, and a crash just after a save can lose that change's lines.
