# Port Bundle Change Server

A TCP server that keeps the port speeds and link-aggregation bundles of a chassis switch.

    stet build
    tmp/main --listen 127.0.0.1:7000 --data data --ports 48
