# Notes

## Open questions about the spec
- **Do both halves have to be in the same block?** I read "both its halves lie wholly inside one block" as yes, which is the stricter reading. A paired licence, such as 880–890 MHz with 925–935 MHz, is then written as one block from 880 to 935 MHz, and the spacing of 45 MHz keeps carriers out of the gap. Written as two blocks, it licenses no carrier.
- **May the uplink be above the downlink?** The spec only says how far apart they are, so either may be the higher one.
- **May a carrier's own halves overlap,** because it's wider than the spacing? The spec only keeps two carriers apart, so it's accepted.
- **When is a revoked carrier's spectrum free?** At once, though a station that's offline may still be transmitting there.
- **Who may connect, and who says which area a station is in?** The spec doesn't say. Everyone signs in with a token, and the operator's token file gives each station its area.

## Rules that must always hold
1. Every accepted carrier has both halves inside one block that the current plan licenses for its area, exactly the duplex spacing apart.
2. No two accepted carriers in one area overlap.
3. A new plan revokes exactly the carriers that break it, and leaves every other declaration as it was.
4. A station is told of each of its revocations, and why, even if it was offline at the time.
5. Whatever the server has confirmed is still so after a restart, and a request that it refused changes nothing.
6. A station that doesn't read never holds up the others.
7. Only an engineer changes the plan, and only a station announces, retunes or drops its own carriers.
