# Five hosts, each with a heartbeat every four minutes.
2027-01-05T09:00:00Z web-1 heartbeat v1
2027-01-05T09:00:00Z web-2 heartbeat v1
2027-01-05T09:00:00Z web-3 heartbeat v1
2027-01-05T09:00:00Z web-4 heartbeat v1
2027-01-05T09:00:00Z web-5 heartbeat v1
2027-01-05T09:04:00Z web-1 heartbeat v1
2027-01-05T09:04:00Z web-2 heartbeat v1
2027-01-05T09:04:00Z web-3 heartbeat v1
2027-01-05T09:04:00Z web-4 heartbeat v1
2027-01-05T09:04:00Z web-5 heartbeat v1

# web-2 restarts.
2027-01-05T09:05:10Z web-2 stop v1
2027-01-05T09:05:30Z web-2 start v1
2027-01-05T09:08:00Z web-1 heartbeat v1
2027-01-05T09:08:00Z web-2 heartbeat v1
2027-01-05T09:08:00Z web-3 heartbeat v1
2027-01-05T09:08:00Z web-4 heartbeat v1
2027-01-05T09:08:00Z web-5 heartbeat v1

# v2 is tried on one host, and then goes to the rest.
2027-01-05T09:10:10Z web-1 stop v1
2027-01-05T09:10:30Z web-1 start v2
2027-01-05T09:12:00Z web-1 heartbeat v2
2027-01-05T09:12:00Z web-2 heartbeat v1
2027-01-05T09:12:00Z web-3 heartbeat v1
2027-01-05T09:12:00Z web-4 heartbeat v1
2027-01-05T09:12:00Z web-5 heartbeat v1
2027-01-05T09:16:00Z web-1 heartbeat v2
2027-01-05T09:16:00Z web-2 heartbeat v1
2027-01-05T09:16:00Z web-3 heartbeat v1
2027-01-05T09:16:00Z web-4 heartbeat v1
2027-01-05T09:16:00Z web-5 heartbeat v1
2027-01-05T09:20:00Z web-1 heartbeat v2
2027-01-05T09:20:00Z web-2 heartbeat v1
2027-01-05T09:20:00Z web-3 heartbeat v1
2027-01-05T09:20:00Z web-4 heartbeat v1
2027-01-05T09:20:00Z web-5 heartbeat v1
2027-01-05T09:24:00Z web-1 heartbeat v2
2027-01-05T09:24:00Z web-2 heartbeat v1
2027-01-05T09:24:00Z web-3 heartbeat v1
2027-01-05T09:24:00Z web-4 heartbeat v1
2027-01-05T09:24:00Z web-5 heartbeat v1
2027-01-05T09:28:00Z web-1 heartbeat v2
2027-01-05T09:28:00Z web-2 heartbeat v1
2027-01-05T09:28:00Z web-3 heartbeat v1
2027-01-05T09:28:00Z web-4 heartbeat v1
2027-01-05T09:28:00Z web-5 heartbeat v1
2027-01-05T09:32:00Z web-1 heartbeat v2
2027-01-05T09:32:00Z web-2 heartbeat v1
2027-01-05T09:32:00Z web-3 heartbeat v1
2027-01-05T09:32:00Z web-4 heartbeat v1
2027-01-05T09:32:00Z web-5 heartbeat v1
2027-01-05T09:36:00Z web-1 heartbeat v2
2027-01-05T09:36:00Z web-2 heartbeat v1
2027-01-05T09:36:00Z web-3 heartbeat v1
2027-01-05T09:36:00Z web-4 heartbeat v1
2027-01-05T09:36:00Z web-5 heartbeat v1
2027-01-05T09:40:00Z web-1 heartbeat v2
2027-01-05T09:40:00Z web-2 heartbeat v1
2027-01-05T09:40:00Z web-3 heartbeat v1
2027-01-05T09:40:00Z web-4 heartbeat v1
2027-01-05T09:40:00Z web-5 heartbeat v1
2027-01-05T09:44:00Z web-1 heartbeat v2
2027-01-05T09:44:00Z web-2 heartbeat v1
2027-01-05T09:44:00Z web-3 heartbeat v1
2027-01-05T09:44:00Z web-4 heartbeat v1
2027-01-05T09:44:00Z web-5 heartbeat v1
2027-01-05T09:45:10Z web-2 stop v1
2027-01-05T09:45:30Z web-2 start v2
2027-01-05T09:46:10Z web-3 stop v1
2027-01-05T09:46:30Z web-3 start v2
2027-01-05T09:47:10Z web-4 stop v1
2027-01-05T09:47:30Z web-4 start v2
2027-01-05T09:48:00Z web-1 heartbeat v2
2027-01-05T09:48:00Z web-2 heartbeat v2
2027-01-05T09:48:00Z web-3 heartbeat v2
2027-01-05T09:48:00Z web-4 heartbeat v2
2027-01-05T09:48:00Z web-5 heartbeat v1
2027-01-05T09:49:10Z web-5 stop v1
2027-01-05T09:49:30Z web-5 start v2
2027-01-05T09:52:00Z web-1 heartbeat v2
2027-01-05T09:52:00Z web-2 heartbeat v2
2027-01-05T09:52:00Z web-3 heartbeat v2
2027-01-05T09:52:00Z web-4 heartbeat v2
2027-01-05T09:52:00Z web-5 heartbeat v2
2027-01-05T09:56:00Z web-1 heartbeat v2
2027-01-05T09:56:00Z web-2 heartbeat v2
2027-01-05T09:56:00Z web-3 heartbeat v2
2027-01-05T09:56:00Z web-4 heartbeat v2
2027-01-05T09:56:00Z web-5 heartbeat v2

# v3 is tried, and rolled back.
2027-01-05T09:57:10Z web-1 stop v2
2027-01-05T09:57:30Z web-1 start v3
2027-01-05T10:00:00Z web-1 heartbeat v3
2027-01-05T10:00:00Z web-2 heartbeat v2
2027-01-05T10:00:00Z web-3 heartbeat v2
2027-01-05T10:00:00Z web-4 heartbeat v2
2027-01-05T10:00:00Z web-5 heartbeat v2
2027-01-05T10:03:10Z web-1 stop v3
2027-01-05T10:03:30Z web-1 start v2
2027-01-05T10:04:00Z web-1 heartbeat v2
2027-01-05T10:04:00Z web-2 heartbeat v2
2027-01-05T10:04:00Z web-3 heartbeat v2
2027-01-05T10:04:00Z web-4 heartbeat v2
2027-01-05T10:04:00Z web-5 heartbeat v2
2027-01-05T10:08:00Z web-1 heartbeat v2
2027-01-05T10:08:00Z web-2 heartbeat v2
2027-01-05T10:08:00Z web-3 heartbeat v2
2027-01-05T10:08:00Z web-4 heartbeat v2
2027-01-05T10:12:00Z web-1 heartbeat v2
2027-01-05T10:12:00Z web-2 heartbeat v2
2027-01-05T10:12:00Z web-3 heartbeat v2
2027-01-05T10:12:00Z web-4 heartbeat v2

# v4 goes out, but web-5 has gone silent.
2027-01-05T10:13:10Z web-1 stop v2
2027-01-05T10:13:10Z web-2 stop v2
2027-01-05T10:13:30Z web-1 start v4
2027-01-05T10:13:30Z web-2 start v4
2027-01-05T10:15:10Z web-3 stop v2
2027-01-05T10:15:10Z web-4 stop v2
2027-01-05T10:15:30Z web-3 start v4
2027-01-05T10:15:30Z web-4 start v4
2027-01-05T10:16:00Z web-1 heartbeat v4
2027-01-05T10:16:00Z web-2 heartbeat v4
2027-01-05T10:16:00Z web-3 heartbeat v4
2027-01-05T10:16:00Z web-4 heartbeat v4
2027-01-05T10:20:00Z web-1 heartbeat v4
2027-01-05T10:20:00Z web-2 heartbeat v4
2027-01-05T10:20:00Z web-3 heartbeat v4
2027-01-05T10:20:00Z web-4 heartbeat v4
2027-01-05T10:24:00Z web-1 heartbeat v4
2027-01-05T10:24:00Z web-2 heartbeat v4
2027-01-05T10:24:00Z web-3 heartbeat v4
2027-01-05T10:24:00Z web-4 heartbeat v4
