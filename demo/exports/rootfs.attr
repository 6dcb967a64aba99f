# file: usr/bin/ping
security.capability=0x0100000200200000000000000000000000000000

