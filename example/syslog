Jul  1 12:00:04 web2 haproxy: web1 is down
