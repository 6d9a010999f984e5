# Port Bundle Change Server

A TCP server that keeps the port speeds and link-aggregation bundles of a chassis switch. Any number
of engineers and scripts can change them at once. Their requests run one at a time, and a change is
on disk before it's confirmed.

    stet build
    tmp/main --listen 127.0.0.1:7000 --data data --ports 48

The ports are numbered from 1, and there can be up to 4,096. Each starts out free, at 1G. There's no
sign-in, so listen only where everyone may make changes.

A restart with a larger `--ports` adds ports. One with a smaller number drops the ports above it, if
they're all free and at 1G. Otherwise the server drops none and exits with 2, naming the lowest port
that's in the way, with its speed and any bundle. Start with the old number to clear that port. No
client can add or drop ports.

So that a typo is seen at once, a start that changes the number says so on standard error:

    changing the number of ports from 48 to 480

## The protocol
A request is one line. Type it into any TCP client, or from bash:

    $ exec 3<>/dev/tcp/127.0.0.1/7000
    $ printf '%s\n' 'ADD 1 uplink' 'ADD 2 uplink' 'SPEED 2 10G' 'BUNDLE-SPEED uplink 10G' >&3
    $ head -n 11 <&3
    OK 2
    port 1 1G uplink
    bundle uplink 1G 1
    OK 2
    port 2 1G uplink
    bundle uplink 1G 1 2
    ERR bundled port 2 is in uplink
    OK 3
    port 1 10G uplink
    port 2 10G uplink
    bundle uplink 10G 1 2

| Request | What it does | What the reply shows |
|-|-|-|
| `SPEED port speed` | Sets a free port's speed | The port |
| `ADD port bundle` | Adds a free port to a bundle of the same speed, or starts a new one | The port and the bundle |
| `REMOVE port bundle` | Frees the port. A bundle ends with its last port | The port and the bundle |
| `BUNDLE-SPEED bundle speed` | Sets the speed of all its ports | Those ports and the bundle |
| `BUNDLES` | | Every bundle |
| `FREE` | | Every port that's in no bundle |

A speed is 100M, 1G, 2.5G, 5G, 10G, 25G, 40G, 50G, 100G, 200G, 400G or 800G. A bundle's name begins
with a letter, and has up to 32 letters, digits, `.`, `_` and `-`.

A reply is `OK n` followed by n lines, each `port NUMBER SPEED BUNDLE` or `bundle NAME SPEED PORT…`.
A free port has `-` for its bundle, and a bundle that has just ended has `-` for its speed. Or the
reply is one line, with `ERR`, a code for scripts and an explanation for people:

| Code | Why |
|-|-|
| `no_such_port`, `no_such_bundle` | It doesn't exist |
| `bundled` | The port is in a bundle, so it can't join one or change speed by itself |
| `bundle_full`, `speed_mismatch` | The bundle has eight ports, or runs at another speed |
| `not_a_member` | The port isn't in that bundle |
| `usage`, `bad_port`, `bad_speed`, `bad_name` | The request is malformed |
| `unavailable` | The disk is full or failing, or memory is short. Try again later |
| `unknown_command`, `too_long`, `busy` | The line isn't a command or is over 1,024 bytes, or the server is full. The connection closes |
| `unconfirmed` | The change may or may not have been saved. The connection closes |

No other error changes anything. After `unconfirmed`, or if no reply comes, check with `BUNDLES` and
`FREE`.

A script has to read its replies. If it hangs up first, its later requests may not be run. If it
sends megabytes before it reads, it stalls, and is disconnected after a minute.

Stop the server with SIGTERM or Ctrl-C before you upgrade it. After a crash, a stop on a full
disk, or a start that changed the number of ports and then couldn't listen, a new release won't run
the commands that the old one logged. So start and stop the old one first, with the same `--ports`.

## What's proved
These hold for every chassis and every command.

- A bundle's ports always share one speed, and there are never more than eight. A port can't be in
  two bundles, since it holds only one bundle's name. The ports are numbered from 1, with no gaps.
- A port's speed can be set exactly when the port is free. It can be added exactly when it's free and
  the bundle has room and no other speed, and removed exactly when it's in that bundle. Each does
  just that, and changes no other port.
- An existing bundle's speed can always be set, and that changes all of its ports and no others.
- A port stays in its bundle until it's removed from that bundle, and until then only a change to the
  whole bundle alters its speed.
- Adding ports to the chassis leaves every old port as it was, and the new ones are free, at 1G.
- Ports can be dropped exactly when all of them are free and at 1G, and the rest stay as they were.
  So neither adding nor dropping ports loses a bundle's member or a speed, and no client can ask for
  either. The port that a refused start picks to name is the lowest that's in the way.
- A refused change leaves the chassis as it was, and its reason is the first one that's true. The
  line that's written for a reason begins with that reason's code.
- An accepted change reports the port and the bundle that it named, as it left them, and nothing
  else. For `BUNDLE-SPEED`, it reports every port of the bundle.
- `BUNDLES` finds every bundle once, in order of name, with just its ports and their speed. `FREE`
  finds exactly the ports that are in no bundle. Each takes one look at the chassis and changes
  nothing. The copy that it asks the engine for is exact, at any size. Ports always come in order of
  number.
- Only a whole line is taken as a request. The change that it's read as goes to the engine unaltered,
  and the report that's turned into text is the one that came back. That text has the right count,
  and then a line for each of the report's ports and bundles, in order.

The proofs don't say which request a line's words stand for, or that it's run just once. Nor do they
cover the words in a reply's lines, a refusal's way from the rules to its line, or the sending. They
also leave out the engine, which is Stet's `server/state_machine`, and how src/engine.stet hands it
commands. It runs them one at a time and saves them. So a change that the rules accept can still get
`unavailable` or `unconfirmed`.

## What's checked as it runs
- A saved chassis is checked as it's loaded, for one speed and at most eight ports in each bundle,
  and for its numbering.

## What's only tested
- Reading a request's words, and writing replies and errors. The running server is compared with a
  plain model on generated requests, with and without a restart. A listing's lines and the built
  server's refusals are also checked at every port number.
- That the replies to concurrent clients fit some serial order. The running server is checked under
  many simulated interleavings.
- That a change is saved whole or not at all, and a confirmed one is kept, through simulated crashes,
  power losses and disk faults. That includes a start that adds or drops ports, or is refused.
- What a start writes about the number of ports, and its exit code when one is in the way. The
  running server is compared with the model on generated restarts.
- That a start is refused with another server's data or address, or by a new release after a crash.
  A start whose address is taken leaves the number of ports alone.
- The limits on a connection: 1,024 bytes in a line, ten minutes of silence, and `busy` when the
  server has run out of file descriptors.
- That the built server copes with 4,096 ports, 64 clients at once and a kill, and that other users
  can't read what it saves.

No test runs the built server short of memory.
