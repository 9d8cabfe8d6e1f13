# Notes

## Open questions
- **Should crews sign in?** The spec doesn't say, so they don't. Whoever can reach the port can upload as any crew, so keep it on the network of the radio gateways.
- **What do the radios send?** The spec names no code or packet format, so this project defines both. It takes each datagram to be one radio packet, with its bits as they were heard and no measure of how sure each one is.

## Rules that must always hold
1. A block is accepted only when its decoded bytes pass their checksum.
2. Parity that the server has received is used in every later attempt at that block, even after a restart.
3. A crew whose recent blocks all decoded on the first try is never told to start with more.
4. When a block fails, the crew is asked for only a little more parity, and not for the whole block again.
5. A delivered file is exactly the file that the crew sent.
6. Once a crew is told that its file has arrived, that file is never lost.
