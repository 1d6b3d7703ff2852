10.0.0.7 - - [01/Jul/2026:12:00:01 -0400] "GET /a" 200
10.0.0.2 - - [01/Jul/2026:12:00:02 -0400] "GET /b" 500
