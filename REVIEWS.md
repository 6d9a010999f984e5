# Reviews

## 2027-01-07, of 089c7de
**No bug found.**

### What I tried, on the built server
- Some 70,000 random requests against a model of my own, with ranges, batches, `EXPECT` and `CHECK`,
  over 200 restarts with a random `--ports`, about half of them after a kill. Every reply matched.
- Odd lines: signs, huge numbers, 900 leading zeros, broken ranges, tabs, a bare CR, NUL, bad UTF-8,
  names such as `port` and `http`, HTTP itself, and 1,024 and 1,025 bytes. Also 15,000 requests sent
  at once by a client that then closed its sending side. All of those were answered.
- 20 clients setting ranges and committing batches while another listed, through six kills and six
  clean stops. Nothing was seen half done, and nothing confirmed was lost.
- 4,096 ports in 4,096 bundles, with batches of 1,000 steps. Each took under 40 ms, and a restart
  under 0.2 s. With 16 clients all repeating the slowest batch, a single `SPEED` waited up to 2.6 s.
- Data that was cut short, damaged, removed, replaced while in use, reached through a link, opened
  twice, or written by two earlier releases. A disk with no room (by a limit on file size), 16 MB of
  memory, 64 file descriptors, a taken address, and a client that never reads.

I didn't try a real power failure, or wait out the ten minutes of silence.

### For the owner to decide
These are gaps that NOTES.md or README.md names, and that could hurt someone.

1. **Damage to the log that a crash left can lose confirmed changes, and the server still starts.**
   Send `ADD 1 up` and `ADD 2 up` on new data, kill the server, and cut the last record of
   `state_machine.0` short. It starts, and `BUNDLES` gives `bundle up 1G 1`. A deeper cut loses more,
   back to the last snapshot, which on new data is everything. Most cuts get a line on standard error
   about incomplete bytes, but one got none. The gap is a little wider than NOTES.md says: one flipped
   bit in the last record does the same, with that line, where NOTES.md promises exit code 4. Damage
   to an earlier record did give 4. After a clean stop, no damage that I tried lost a change without
   stopping the start.
2. **A script that sends a batch and hangs up nearly always loses it.** I sent `BEGIN`, `SPEED`, `ADD`
   and `COMMIT` in one write and closed the socket, as `printf … > /dev/tcp/…` does. One batch of 50
   was made, and none was half made. Sent singly, `SPEED`, `ADD` and `BUNDLE-SPEED` stopped before the
   third all 50 times. You accepted this before there were batches, but README.md's "may not be run"
   is the usual outcome, and not a rare one.
