#!/bin/sh
# Starts Chromium for test/play.sh, with its network service inside the main process.
# Once the picture is taken, the main process is killed and its profile is removed. A network service in a process of
# its own outlives the kill and saves its state there, so the removal would sometimes fail with ENOTEMPTY.
exec "$REAL_CHROMIUM" --enable-features=NetworkServiceInProcess2 "$@"
