2026-07-01 12:00:01,250 ERROR query failed
java.sql.SQLException: closed
	at Pool.get(Pool.java:7)

2026-07-01 12:00:05,000 INFO retrying
