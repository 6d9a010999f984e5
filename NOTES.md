# Notes

## Open questions about the spec
None.

## Rules that must always hold
1. All the ports in a bundle run at the same speed.
2. A bundle never has more than eight ports.
3. A port is in at most one bundle, and leaves it only when someone removes it.
4. Nobody can change the speed of one bundled port. A change to a bundle's speed reaches all of its
   ports or none, and no other port.
5. A reply shows the port and its bundle as my request or my whole batch left them, and a refusal
   changes nothing. `CHECK` shows them as the batch would leave them.
6. However many of us send requests at once, the replies are those of some one-at-a-time order, in
   which a `COMMIT` is one request.
7. A change that was confirmed is still there after a crash or a restart, unless the log that a crash
   left is damaged or cut short.
8. No start, whatever its `--ports`, loses a bundle's member or a speed that someone set.
9. A crash during a start leaves the old number of ports or the new one, and nothing in between.
10. A batch happens whole or not at all, even through a crash, and no other client ever sees or acts
    on it half done.
11. An accepted batch does just what its changes would, sent singly with nobody else connected.
12. Only a `COMMIT` makes a batch's steps change anything.
13. An accepted range leaves each of its ports at that speed, and changes no port outside it.
14. A range is set whole or not at all, even through a crash.
15. If a stop exits with 0, the next release starts on that data, with every confirmed change.
16. A stop that fails loses no confirmed change.
17. Neither SIGHUP nor the loss of its terminal ever stops a server that's listening.

## Other rules
- `ADD` refuses a port of another speed than the bundle's, so no request changes a speed that it
  didn't name.
- Every port can run at every speed.
- There's no sign-in, so anyone who can connect may send any request.
- The server drives no hardware. It only keeps the configuration.
- Upper and lower case are the same in every word, and a bundle's name is shown in lower case.
- Ports are listed by number, and bundles by name.
- A removed port keeps the speed that it had in the bundle.
- `SPEED` on a bundled port is refused even for the speed that it has, and `ADD` even for the bundle
  that it's in.
- If `ADD` could be refused for several reasons, it gives the first of `no_such_port`, `bundled`,
  `bundle_full` and `speed_mismatch`.
- A range never sets a bundled port, even if it covers the whole bundle or the port already has that
  speed.
- A range that's refused as `bundled` names its lowest bundled port. If it also runs past the end of
  the chassis, it gets `no_such_port` instead.
- A client may send several requests without waiting. They're answered in order, a refusal doesn't
  stop the later ones, and other clients' requests may run between them.
- `COMMIT`, `ABORT` or `CHECK` with extra words is a malformed line like any other. It spoils the
  batch, and doesn't end it. A blank line doesn't spoil a batch.
- In a spoiled batch, a malformed line still gets its usual error, `BEGIN` gets `in_batch`, and the
  listings still answer. Only the 1,001st step gets `batch_full`, and later ones get `spoiled`.
- `EXPECT bundle lab 4 5` has members without a speed, so it's `usage` and not `bad_speed`. A member
  is named twice even if it's spelled `4` and `04`.
- `EXPECT bundle` with a member that the chassis lacks gives `not_as_expected`. Only `EXPECT port`
  gives `no_such_port`.
- A `CHECK` that's refused doesn't spoil the batch.
- Every `COMMIT` of an unspoiled batch is saved, so it can get `unavailable` even if it has no changes.
- A blank line gets no reply. A last line with no line ending isn't run, since it may be cut short.
- A connection is closed after ten minutes of silence, even with a batch open, or at once if it begins
  as HTTP does. Neither gets a reply.
- When the server is full, a client that hasn't sent anything yet may get `busy`, and lose its place
  to a new one.
- A port that was used earlier, or was set to 1G, can be dropped like any other that's free and at
  1G. If a later start adds it again, it's free, at 1G.
- The line about a change in the number of ports is written just before the change is saved. So a
  start that then crashes, or can't save, may have written it and kept the old number. A first start,
  a refused one, or one with the same number writes no such line.
- A start that can't listen exits before it opens the data, so the number of ports stays as it was.
  That isn't so with TCP port 0, which can't be reserved ahead. A client that connects while the data
  loads waits.
- SIGTERM or Ctrl-C while the data loads lets the start finish, with any change to the number of
  ports, and then stops the server as usual.
- A line that the server can't write to standard output or standard error is dropped, and doesn't
  change its exit code.
- Every stop saves the whole chassis, so on a full or failing disk it exits with 1 even if nothing
  has changed. So does one whose save takes over 20 seconds.
- A stop saves twice, and its exit code goes by the first. If only the second fails, standard error
  says that another build will refuse the data, but it won't. If only the first fails, the stop exits
  with 1, though the next release would start.
