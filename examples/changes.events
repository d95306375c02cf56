# Zed arrives and is called, a tower goes out of service, and then Zed is turned off.
0 attach zed mill 8 3
0 voice zed
2 capacity mill 0
15 detach zed
16 data zed
