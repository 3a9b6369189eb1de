# Signaling transaction layer

A UDP server that makes lossy datagrams dependable for a switchboard's call logic. SPEC.md describes
it, and src/message.stet has the format of its datagrams.

    stet build
    tmp/main --listen 127.0.0.1:5060
