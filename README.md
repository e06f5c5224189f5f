# Moving leaderboard windows

A TCP server that keeps thousands of small views of one ranking current. SPEC.md describes it.

    stet build
    tmp/main --listen 127.0.0.1:7000
