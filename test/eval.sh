#!/bin/sh
# Tries a scene in `stet eval`, as a new programmer would. No other test notices if that breaks.
cd "$(dirname "$0")/.." || exit
printed=$(stet eval src/main.stet 'a = joined("ann"); a.send(Server.account.my_name())' 2>&1)
echo "$printed"
echo "$printed" | grep -q '=> "ann"$'
