# Notes

## Open questions about the spec
None.

## Rules that must always hold
1. All the ports in a bundle run at the same speed. Nobody can change the speed of just one of them.
2. A bundle never has more than eight ports.
3. A port is in at most one bundle, and leaves it only when someone removes it.
4. Every change happens whole or not at all, even through a crash, and no other client sees or acts
   on it half done. That goes for a bundle's speed, a range, a batch and a new number of ports.
5. An accepted change to the speed of a bundle or a range leaves each of its ports at that speed, and
   changes no other port.
6. Only a `COMMIT` makes a batch's steps change anything. An accepted one does just what its changes
   would, sent singly with nobody else connected.
7. A reply shows the port and its bundle as the request or the whole batch left them, and a refusal
   changes nothing. `CHECK` shows them as the batch would leave them.
8. However many clients send requests at once, the replies are those of some one-at-a-time order, in
   which a `COMMIT` is one request.
9. A confirmed change is still there after a restart, a failed stop or a crash, unless the log that a
   crash left is damaged or cut short. If a stop exits with 0, the next release starts on that data
   too, with every confirmed change.
10. No start, whatever its `--ports`, loses a bundle's member or a speed that someone set.
11. Neither SIGHUP nor the loss of its terminal ever stops a server that's listening.

## Other rules

### Requests
- Every port can run at every speed, and a removed port keeps the speed that it had in the bundle.
- Upper and lower case are the same in every word, and a bundle's name is shown in lower case.
- Names are listed in order of their characters, so po10 comes before po2.
- A request with several malformed words is told of the first, before the chassis is looked at.
- A blank line gets no reply. A last line with no line ending isn't run, since it may be cut short.

### Batches
- `COMMIT`, `ABORT` or `CHECK` with extra words is a malformed line like any other. It spoils the
  batch, and doesn't end it. Neither a blank line nor a `CHECK` that's refused spoils a batch.
- In a spoiled batch, a malformed line still gets its usual error, `BEGIN` gets `in_batch`, and the
  listings still answer. Only the 1,001st step gets `batch_full`, and later ones get `spoiled`.
- `EXPECT bundle lab 4 5` has members without a speed, so it's `usage` and not `bad_speed`. A member
  is named twice even if it's spelled `4` and `04`.
- `EXPECT bundle` with a member that the chassis lacks gives `not_as_expected`. Only `EXPECT port`
  gives `no_such_port`.
- Every `COMMIT` of an unspoiled batch is saved, so it can get `unavailable` even if it has no changes.

### Connections
- A client may send several requests without waiting. They're answered in order, a refusal doesn't
  stop the later ones, and other clients' requests may run between them.
- A connection is closed after ten minutes of silence, even with a batch open, or at once if it begins
  as HTTP does. Neither gets a reply.
- When the server is full, a client that hasn't sent anything yet may get `busy`, and lose its place
  to a new one.

### Starts and stops
- The line about a change in the number of ports is written just before the change is saved. So a
  start that then crashes, or can't save, may have written it and kept the old number. A first start,
  a refused one, or one with the same number writes no such line.
- A start that can't listen exits before it opens the data, so the number of ports stays as it was.
  That isn't so with TCP port 0, which can't be reserved ahead.
- A client that connects while the data loads waits. SIGTERM or Ctrl-C at that point lets the start
  finish, with any change to the number of ports, and then stops the server as usual.
- A line that the server can't write to standard output or standard error is dropped, and doesn't
  change its exit code.
- Every stop saves the whole chassis, so on a full or failing disk it exits with 1 even if nothing
  has changed. So does one whose save takes over 20 seconds.
- A stop saves twice, and its exit code goes by the first. If only the second fails, standard error
  says that another build will refuse the data, but it won't. If only the first fails, the stop exits
  with 1, though the next release would start.
