# Burial Plot Whois Server

A WHOIS server (RFC 3912) that answers questions about a cemetery's plots, from a file that the
cemetery supplies.

    stet build
    tmp/main --listen 127.0.0.1:4343 --records sample/elm-hill.json
