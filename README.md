# Port Bundle Change Server

This TCP server keeps the port speeds and link-aggregation bundles of a chassis switch, so that many
engineers and scripts can change them at once without leaving a bundle mismatched. **All the ports in
a bundle run at one speed, and a bundle has at most eight.** A port is in at most one bundle, and is
called free if it's in none.

The server runs requests one at a time, refuses any that would break those rules, and saves each
change to disk before it confirms it. It only keeps the configuration, and drives no hardware.

## Getting started
Build the server, and start it with 48 ports and a folder for its data. There's no sign-in, so listen
only where everyone may make changes.

    stet build
    tmp/main --listen 127.0.0.1:7000 --data data --ports 48

A first start warns that it has no data, and mentions `DATA_THERE`. That's expected, and
[The data folder](#the-data-folder) explains it.

The ports are numbered from 1, and each starts out free, at 1G. A request is one line, which you can
type into any TCP client. In another terminal, these bash commands put two ports in a bundle called
uplink, fail to speed up just one of them, and then speed up the whole bundle:

    $ exec 3<>/dev/tcp/127.0.0.1/7000
    $ printf '%s\n' 'ADD 1 uplink' 'ADD 2 uplink' 'SPEED 2 10G' 'BUNDLE-SPEED uplink 10G' >&3
    $ head -n 11 <&3
    OK 2
    port 1 1G uplink
    bundle uplink 1G 1
    OK 2
    port 2 1G uplink
    bundle uplink 1G 1 2
    ERR bundled port 2 is in uplink
    OK 3
    port 1 10G uplink
    port 2 10G uplink
    bundle uplink 10G 1 2

The later examples go on from here, in order. They mark each request with `>`, which you don't type.

## Requests and replies
| Request | What it does | What the reply shows |
|-|-|-|
| `SPEED port speed` | Sets a free port's speed | The port |
| `SPEED first-last speed` | Sets the speed of a range of free ports, all or none | Each port of the range |
| `ADD port bundle` | Adds a free port to a bundle of the same speed, or starts a new one | The port and the bundle |
| `REMOVE port bundle` | Frees the port. A bundle ends with its last port | The port and the bundle |
| `BUNDLE-SPEED bundle speed` | Sets the speed of all its ports | Those ports and the bundle |
| `BUNDLES` | Lists the bundles | Every bundle |
| `FREE` | Lists the free ports | Every port that's in no bundle |

A speed is 100M, 1G, 2.5G, 5G, 10G, 25G, 40G, 50G, 100G, 200G, 400G or 800G. A bundle's name begins
with a letter, and has up to 32 letters, digits, `.`, `_` and `-`.

A range includes both of its ends and has no spaces, as in `SPEED 33-36 10G`. If it runs past the end
of the chassis, it gets `no_such_port`, and otherwise if any of its ports is in a bundle, it gets
`bundled`. Either names the lowest such port. Only `SPEED` takes a range.

A reply is `OK n` followed by n lines, each `port NUMBER SPEED BUNDLE` or `bundle NAME SPEED PORT…`.
A free port has `-` for its bundle, and a bundle that has just ended has `-` for its speed. Or the
reply is one line, with `ERR`, a code for scripts and an explanation for people:

| Code | Why |
|-|-|
| `no_such_port`, `no_such_bundle` | It doesn't exist |
| `bundled` | The port is in a bundle, so it can't join one or change speed by itself |
| `bundle_full`, `speed_mismatch` | The bundle has eight ports, or runs at another speed |
| `not_a_member` | The port isn't in that bundle |
| `not_as_expected` | An `EXPECT` failed. The explanation ends with the line that was found |
| `no_batch`, `in_batch`, `batch_full`, `spoiled` | No batch is open, one already is, it has 1,000 steps, or it had a mistake |
| `usage`, `bad_port`, `bad_speed`, `bad_name` | The request is malformed |
| `unavailable` | The disk is full or failing, or memory is short. Try again later |
| `unknown_command`, `too_long`, `busy` | The line isn't a command or is over 1,024 bytes, or the server is full. The connection closes |
| `unconfirmed` | The change may or may not have been saved. The connection closes |

No other error changes the chassis. After `unconfirmed`, or if no reply comes, check with `BUNDLES`
and `FREE`.

## Batches
A batch makes several changes as one. It happens whole or not at all, even through a crash, and
nobody sees it half done. Here port 40 is first put in edge, at 1G. The batch then moves it to uplink,
at 10G, but only if uplink is still as it was last seen.

    > ADD 40 edge
    OK 2
    port 40 1G edge
    bundle edge 1G 40
    > BEGIN
    OK 0
    > EXPECT bundle uplink 10G 1 2
    OK 1
    step 1
    > REMOVE 40 edge
    OK 1
    step 2
    > SPEED 40 10G
    OK 1
    step 3
    > ADD 40 uplink
    OK 1
    step 4
    > COMMIT
    OK 3
    port 40 10G uplink
    bundle edge -
    bundle uplink 10G 1 2 40

After `BEGIN`, each `SPEED`, `ADD`, `REMOVE`, `BUNDLE-SPEED` or `EXPECT` is a step, and is only noted.
`BUNDLES` and `FREE` still show the real chassis. An open batch reserves nothing, and is thrown away
if its connection ends.

| Request | What it does |
|-|-|
| `EXPECT port 5 1G uplink`, `EXPECT port 6 10G -` | Requires the port to stand just so at this step |
| `EXPECT bundle uplink 1G 4 5` | The same for a bundle, with all its members, in any order |
| `EXPECT bundle lab -` | Requires that there's no such bundle |
| `COMMIT` | Runs the steps in order, each on what the earlier ones left, and ends the batch whatever the outcome |
| `CHECK` | Gives the reply that `COMMIT` would now, but changes nothing and leaves the batch open. It can't foresee a full disk |
| `ABORT` | Throws the batch away |

`COMMIT` shows each port and bundle that the changes would have shown singly, once, as the whole
batch left it. If a step is refused, nothing changes, and the error names the step. Sent again, the
batch above ends with `ERR not_as_expected step 1: found bundle uplink 10G 1 2 40`.

A script may send a whole batch before it reads any reply. A malformed line, another `BEGIN` or a
step after the 1,000th spoils the batch, and then its steps, `CHECK` and `COMMIT` get `spoiled`.
`COMMIT` and `ABORT` still end it. `BEGIN` with extra words opens a batch that's already spoiled.

## Writing a script
A script has to read its replies. **One that hangs up without reading them should expect to lose its
later requests, and a batch altogether.** That's the usual outcome of `printf … > /dev/tcp/…`, and
nothing reports it. Closing only the sending side is safe, if the script then reads to the end. One
that sends megabytes before it reads stalls, and is disconnected after a minute.

This script sends a batch, reads every reply, and fails unless the batch was made. After
`ERR unconfirmed`, or a reply that doesn't come, it fails too, but the batch may have been made.

```bash
#!/bin/bash
set -e
requests=('BEGIN' 'SPEED 25 10G' 'ADD 25 core' 'COMMIT')

exec 3<>/dev/tcp/127.0.0.1/7000
printf '%s\n' "${requests[@]}" >&3
for request in "${requests[@]}"; do
  read -r status rest <&3 || { echo "$request: no reply" >&2; exit 1; }
  if [[ $status == OK ]]; then
    for ((n = 0; n < rest; n++)); do read -r line <&3; echo "$line"; done
  else
    echo "$request: $status $rest" >&2
  fi
done

[[ $status == OK ]]  # The last reply was COMMIT's.
```

## Running the server

### The data folder
A start that finds no data in `--data` makes a new chassis, and writes a warning to standard error
that mentions `DATA_THERE`. It can't tell a first start from a mistyped path or a volume that isn't
mounted. So after the first start, set `DATA_THERE=1` in the server's environment. A start that finds
no data then exits with 2, and doesn't serve an empty chassis.

### Changing the number of ports
A restart with a larger `--ports` adds ports, up to 4,096. One with a smaller number drops the ports
above it, if they're all free and at 1G. Otherwise it drops none and exits with 2, naming the lowest
port that's in the way, with its speed and any bundle. Start with the old number to clear that port.
A start that changes the number says so on standard error, so that a typo is seen at once.

### Stopping and upgrading
Stop the server with SIGTERM or Ctrl-C, and upgrade it only if it exits with 0. The next release then
starts on its data, with every confirmed change. A stop that can't save, on a full or failing disk,
says so on standard error and exits with 1. It loses no confirmed change.

SIGHUP doesn't stop the server, and nor does closing its terminal. Its connections and open batches
carry on. What it would have written there is lost, so send standard error to a file to keep it.

| Exit code | Why |
|-|-|
| 0 | It was stopped, and saved its data |
| 1 | A stop or a start couldn't save, it couldn't listen, or something else failed |
| 2 | A flag is wrong, a port that's in use would be dropped, this release refuses the data, or `DATA_THERE=1` is set and there's no data |
| 3 | Another server has the data open |
| 4 | The data is damaged. Keep it as it is, and restore a copy |
| 101, 102 | It met a bug, or ran out of memory |
| 128 and up | A signal ended it, as `kill -9` or a second Ctrl-C does. Treat that as a crash |

### If a new release refuses the data
The server logs each change as a command, and a stop replaces the log with the chassis itself. A new
release won't run commands that an old one logged, and exits with 2. They can be left by a crash, by
a stop that didn't exit with 0, or by a start that changed the number of ports and then failed.

Mend the disk if need be. Then start the old release with the same `--ports`, and stop it, so that it
exits with 0. If the old release is gone, copy the data folder, and start the new one once like this:

    DATA_NEW_RULES=1 tmp/main --listen 127.0.0.1:7000 --data data --ports 48

That runs the logged commands by the new release's rules. The risk is that those differ from the old
ones. A confirmed change may then be refused or do something else, and one that was refused may be
made, since refused requests are logged too. Nothing says which, and the result is soon saved for
good. So compare `BUNDLES` and `FREE` with what you expect. Don't leave the setting on, or it will
hide the same risk at the next upgrade.

### After a crash
A crash by itself loses no confirmed change, but damage to the log that it left can. Damage before the
log's end stops the start, with exit code 4. Damage at its end can't always be told from a write that
the crash cut short, so the server may start anyway:

- A damaged last record can be lost, with any that were saved at the same moment.
- A log that's cut short, as by a bad copy, can lose every change since the last clean stop.
- **There isn't always a warning.** Standard error may say that some bytes are being removed, and kept
  in `state_machine.torn`, but a cut between two records gets no such line.

So after a crash, read what the start writes to standard error. Even if that's nothing, compare
`BUNDLES` and `FREE` with the latest confirmed changes, and make any that are missing again.

It's only safe to copy the data after a stop that exited with 0, and before the next start. Copy the
whole folder. A copy of a running server's data, or of what a crash or a failed stop left, may lack
confirmed changes and still start.

## What's proved
These rules are proved for every chassis, every change and every batch.

- **Bundles.** A bundle's ports always share one speed, and there are never more than eight. A port
  stays in its one bundle until it's removed, and until then only `BUNDLE-SPEED` alters its speed.
- **Changes.** The rules accept a change exactly when the table of requests allows it and no bundle
  would get a ninth port. It then does just what it says, to all of its ports and no others. A refused
  one changes nothing, and its reason is true. If several are, it's the first of `no_such_port`,
  `bundled`, `bundle_full` and `speed_mismatch`.
- **Batches.** A batch is accepted exactly when each step passes on what the earlier ones left, and
  then does just what its changes would singly. Otherwise it changes nothing, and names the first step
  that fails. `CHECK` finds what `COMMIT` would, and changes nothing.
- **Open batches.** A client with a batch open can change nothing except by `COMMIT`. That runs just
  the steps that were noted, and none if the batch is spoiled.
- **Replies.** The ports and bundles that are picked for a reply are just those described above, as the
  request left them, or for a listing as they stood at one moment. Ports come in order of number, and
  bundles in order of name.
- **The number of ports.** Ports can be dropped exactly when all of them are free and at 1G. Adding or
  dropping ports changes no other port, and no client can ask for either. If a start opens its data
  and then fails to do either, the error is one for exit code 1 or 2.
- **Stops.** Serving only ends in success once Stet's `server/state_machine` has said that it saved a
  snapshot.

## What's only tested
A slip in one of these jobs could break a proved rule as a client sees it.

- **Requests and replies.** Reading a line's words, running it once, keeping a batch from line to line,
  and writing and sending the reply are only tested. The server is compared with a plain model.
- **Concurrent clients.** Simulated races check that the replies fit some one-at-a-time order.
- **Saving.** Simulated crashes, power losses and disk faults check that a change is saved whole or
  not at all, and that a confirmed one is kept. A saved chassis is also checked for one speed and at
  most eight ports in each bundle whenever it's loaded.
- **Starts, stops and upgrades.** Their messages, exit codes 0 to 4, signals and damaged logs are only
  tested. The next release in those tests is the same code under another build's name.
- **Limits.** Tests cover long lines, silent clients and a full server. The built server is run with
  4,096 ports, batches of 1,000 steps and 64 clients at once.

No test runs the built server short of memory. `stet prove --thorough` runs the proofs, and
`stet test --thorough --scripts` runs the tests.
