# oneclock

Rewrites mixed log timestamps into one zone and format.
