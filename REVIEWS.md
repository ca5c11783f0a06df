# Reviews

## 2027-01-07, of 485d8f1
**No bug was found.** All of this was run on the built server, over real sockets.

- **The rules.** 60,000 random steps agreed with a model written for this review, in every reply, notice and `LIST`. They mixed declarations, plans, proposals, withdrawals, restores, sign-ins, kills and clean stops, with odd bandwidths, touching edges, the top and bottom of the spectrum, and names that differ only in case.
- **Input.** Lines of 512 and 513 bytes, odd numbers and names, strangers, the wrong role, and 10,000 requests followed by a half-close. Token files with CR LF, a byte order mark, hashes, the longest names and a repeated token.
- **Saved data.** 60 kills or stops as eight engineer sessions withdrew and restored, a file that couldn't grow, a second server on the folder, a linked folder, and data from the release before `RESTORE`. Nothing that got an `OK` was lost. With a data file cut, emptied, removed or altered, the server either kept everything or wouldn't start, but for the case in 7 below.
- **Load.** 9,000 stations reconnecting after a kill (8 s), 9,000 strangers sending junk, 10,500 connections coming and going, too few file descriptors, a station that never reads, a log that nobody reads, and 200,000 carriers revoked and restored with memory short.

### For the owner to decide
Each of these was seen, and could hurt a user. README.md or NOTES.md names 1 to 6, at least in part.

1. **A restore can bring back the wrong carrier, with a count that looks right.** A plan revokes north/hill's `a 880100 925100 200`, and the old plan is loaded again. The station doesn't drop a, announces b with the same numbers, and goes offline. `WITHDRAW north/hill` gets `OK 1`, and so does `RESTORE north/hill`. But it's a that comes back, and at its next `HELLO` the station is told to switch off b, which was on the air. Should the carrier that was revoked last come back first?
2. **A restore doesn't say what it left.** north/hill is withdrawn while it's offline and on the air, and north/quay is then accepted on the same spectrum. `RESTORE north/hill` gets `OK 0`, just as a mistyped name does, and the log doesn't mention the carrier. Nothing tells the engineer that two stations now share a frequency. Should the reply or the log name each carrier that's left, and why?
3. **A paired licence written as two blocks revokes the whole area.** `BLOCK north 880000 890000` and `BLOCK north 925000 935000` under `PLAN 45000` are accepted, and allow no carrier. Should a block that's too narrow for the spacing be refused?
4. **`ENACT` undoes a later `COMMIT` without a word.** Propose a plan, commit one that adds an area, and send `ENACT 0` before that area has carriers. It gets `OK 0`, and the area is unlicensed again. Should a proposal that's older than the current plan be refused?
5. **Going over the memory limit happens again at the restart.** With `STET_MEMORY=64M`, announcements were refused from about 200,000 carriers. A plan or proposal that they all broke then took the server to 71 MiB, or 88 MiB with the stations online. Each restart ran it again, and reached 71 to 74 MiB. README.md warns that a container may kill the server, but not that it may then kill the restart too. Should announcements be refused sooner?
6. **Strangers and long listings.** 10,000 silent connections kept a station waiting for 10 s, with no token needed. A station with 256 carriers that sent 100 `LIST`s at once was reset as it read them line by line, though a faster reader got all of 2,000.
7. **A data file that's cut short after a kill loses confirmed changes.** With half of its logged commands cut off, the server started with 5 of 10 carriers, and logged only that it had removed 14 bytes. It can't tell that from a torn write, so it matters if the data is copied or moved carelessly.
8. **A busy server lets new clients in slowly.** 3,000 stations signed in within 0.3 s when it was idle, and took 34 s while 39 stations in a nearly full area retuned without a pause. A client that was already signed in was answered in 0.05 s. Real stations are unlikely to keep that up.

## 2027-01-07, of 65d2668
**No bug was found.** The code is as it was for the review above, so this one looked elsewhere. All of it was run on the built server, over real sockets.

- **Callers at once, on a failing disk.** 16 stations and three engineer sessions sent batches at the same time, for nearly 7 million replies. Meanwhile the server was killed, writes and syncs failed, syncs stalled for 35 s, and the data folder was moved away and back. What each station had been told agreed with its every `LIST`, and with what it was sent after a restart. None of these faults led to `BYE unavailable`, so that path wasn't tried.
- **Upgrading.** Data from the builds of 9f4ace1, 6065ebd, d623f6d and 06683ef, after a clean stop and after a kill, and going back to each. It opened whole or was refused, as README.md says.
- **Running it.** The data folder removed, swapped or copied while in use, odd `--data` paths, a closed or full standard error, 40 stops and kills around the start, and a 35 s pause with output waiting. Plans were saved while strangers held every file descriptor. Odd tokens, and a file of a million.
- **The largest plans.** 10,000 blocks in one area or in 10,000, as both plan and proposal, with 9,900 carriers, and through restarts. 9,900 stations online through a slip and its restore.
- **The log.** With 102,400 carriers announced and then revoked by one plan, no line was lost, in a file or a pipe.

### For the owner to decide
Each of these was seen, and could hurt a user. README.md or NOTES.md names 9 to 12, at least in part.

9. **The register outgrows its snapshot while the data folder still looks small.** README.md says to keep "the data" under about a quarter of the memory limit, but that's its size in memory. With `STET_MEMORY=64M`, 128,000 carriers were "too large to be saved whole" with 5.5 MiB in the folder. SIGTERM still exited with 0, and another release then wouldn't start. From then on every change stays in the folder, which README.md doesn't say: after 3 million retunes it held 179 MiB, and a start took 31 s. One start and stop with more memory brought that down to 3.6 MiB. Should the limit be given in carriers?
10. **`ENACT` can load a colleague's plan, with the count that was expected.** ann proposes a plan that puts north/hill's a at risk, and gets `OK 1`. bob then proposes one that puts b at risk instead. ann's `ENACT 1` gets `OK 1`, and revokes b, whose warning may be only moments old. Should `ENACT` be refused if the proposal has changed since that engineer saw it?
11. **A station that's moved to another area isn't told to switch off its old carriers.** north/hill becomes south/hill in the token file, and signs in. `WITHDRAW north/hill` gets `OK 2`, and frees that spectrum, but the station is sent nothing. Should README.md say to withdraw a station, and let it confirm, before it's moved?
12. **A token that's taken out of the file works until the next start.** ann's line was removed, and 12 s later she signed in and committed an empty plan, which revoked everything. SIGHUP, which often means "read it again", ends the server as a kill does. Should the file be read again while it runs?
13. **A mistyped `--data`, or a missing folder, starts an empty register.** Once the plan was loaded again, north/quay was accepted on north/hill's spectrum. Only the log warns of it, and names `DATA_THERE=1`, which does make the server refuse to start. Should README.md's command set that?
14. **Undoing a mistyped plan is slow on a slow disk.** With 10 ms added to each sync, 5,000 `RESTORE`s sent together took 64 s, against 8 s for as many `WITHDRAW`s. With no delay, 9,900 took 12 s. Stations that sign in meanwhile are still told to switch off. Should one request restore a whole area?
