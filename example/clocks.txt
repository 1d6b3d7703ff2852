# A zone has a first offset, and then a line for each moment at which that changes.
zone   eastern -05:00
change eastern 2026-03-08T07:00:00Z -04:00
change eastern 2026-11-01T06:00:00Z -05:00
change eastern 2027-03-14T07:00:00Z -04:00
change eastern 2027-11-07T06:00:00Z -05:00

zone   berlin +01:00
change berlin 2026-03-29T01:00:00Z +02:00
change berlin 2026-10-25T01:00:00Z +01:00
change berlin 2027-03-28T01:00:00Z +02:00
change berlin 2027-10-31T01:00:00Z +01:00

# A host has a zone, and may have a known clock error.
host web1 eastern
host web2 eastern
host db1  eastern fast 90s
host mail berlin
host gate UTC slow 2m
