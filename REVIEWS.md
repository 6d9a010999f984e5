# Reviews

## 2027-01-07, of 089c7de
**No bug found.**

### What I tried, on the built server
- Some 70,000 random requests against a model of my own, with ranges, batches, `EXPECT` and `CHECK`,
  over 200 restarts with a random `--ports`, about half of them after a kill. Every reply matched.
- Odd lines: signs, huge numbers, 900 leading zeros, broken ranges, tabs, a bare CR, NUL, bad UTF-8,
  names such as `port` and `http`, HTTP itself, and 1,024 and 1,025 bytes. Also 15,000 requests sent
  at once by a client that then closed its sending side. All of those were answered.
- 20 clients setting ranges and committing batches while another listed, through six kills and six
  clean stops. Nothing was seen half done, and nothing confirmed was lost.
- 4,096 ports in 4,096 bundles, with batches of 1,000 steps. Each took under 40 ms, and a restart
  under 0.2 s. With 16 clients all repeating the slowest batch, a single `SPEED` waited up to 2.6 s.
- Data that was cut short, damaged, removed, replaced while in use, reached through a link, opened
  twice, or written by two earlier releases. A disk with no room (by a limit on file size), 16 MB of
  memory, 64 file descriptors, a taken address, and a client that never reads.

I didn't try a real power failure, or wait out the ten minutes of silence.

### For the owner to decide
These are gaps that NOTES.md or README.md names, and that could hurt someone.

1. **Damage to the log that a crash left can lose confirmed changes, and the server still starts.**
   Send `ADD 1 up` and `ADD 2 up` on new data, kill the server, and cut the last record of
   `state_machine.0` short. It starts, and `BUNDLES` gives `bundle up 1G 1`. A deeper cut loses more,
   back to the last snapshot, which on new data is everything. Most cuts get a line on standard error
   about incomplete bytes, but one got none. The gap is a little wider than NOTES.md says: one flipped
   bit in the last record does the same, with that line, where NOTES.md promises exit code 4. Damage
   to an earlier record did give 4. After a clean stop, no damage that I tried lost a change without
   stopping the start.
2. **A script that sends a batch and hangs up nearly always loses it.** I sent `BEGIN`, `SPEED`, `ADD`
   and `COMMIT` in one write and closed the socket, as `printf … > /dev/tcp/…` does. One batch of 50
   was made, and none was half made. Sent singly, `SPEED`, `ADD` and `BUNDLE-SPEED` stopped before the
   third all 50 times. You accepted this before there were batches, but README.md's "may not be run"
   is the usual outcome, and not a rare one.

## 2027-01-07, again, of 4b6e6df
**No bug found.** The code is the same as above, so I looked where that review didn't.

### What I tried, on the built server
- A failing disk, by `strace`: 1,161 runs with an I/O error, no room or a kill at one read, write,
  sync or truncation after another, from a start that adds ports to the stop, on new, clean and crashed
  data. No confirmed change was lost, no range or batch was half made, and no `unavailable` change
  appeared. In 680 traces with failing syncs, every `OK` came after a sync that worked.
- The real ten minutes. Silent clients were closed at 600 s, and their batches and a `COMMIT` with no
  line ending weren't run. A `COMMIT` at 590 s, a batch kept open by a blank line, and a line typed
  over 11 minutes all worked. A client that stopped reading was cut off after a minute.
- Six clients racing to rename one bundle with `EXPECT` and batches of 900 steps, through 72 kills and
  stops. Of 12,378 accepted batches, none was lost and no two won the same race.
- 200 clients each sending the slowest batch that I found (1,000 long ranges, 0.1 s) at once, with a
  stop or a kill in the middle. Every reply agreed with the restart. Their `CHECK`s held nobody up,
  but their `COMMIT`s made a single `SPEED` wait 18 s.
- 26,000 batches on one connection, and 12,000 dropped connections. Memory and descriptors levelled off.
- Upgrades from four earlier releases and going back to each, after a stop and after a kill. Single
  changes and `BUNDLES` are about as fast as before batches and ranges.
- Requests sent a byte at a time, first lines that resemble HTTP, a byte-order mark and look-alike
  characters. Closed or full standard streams, other signals, one data folder inside another, and
  data that was hard-linked, touched or moved and put back while in use.

I didn't try a real power failure either.

### For the owner to decide
The two points above still stand. This gap is also in README.md, but is easier to meet than it sounds.

3. **A stop that holds up an upgrade can look like a clean one.** With syncs failing, SIGTERM exits
   with 0, and only standard error says that another build will refuse the data. SIGHUP, as from
   closing the terminal, ends the server as a kill does. After a kill, a new release exits with 2, so
   someone who has already replaced the program has an outage, though nothing is lost. Its message
   offers `DATA_NEW_RULES=1`, which README.md doesn't mention. That gave the right chassis with the
   logs of all four releases.

Also, a start that can't save a new `--ports` because of I/O errors exits with 3, which is Stet's code
for data that another process has open. The line before its last one does say that the disk is failing.
