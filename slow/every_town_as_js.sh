#!/bin/sh
# Players get their towns from the JavaScript build, and test/ only checks the native one. This
# takes about five minutes.
cd "$(dirname "$0")/.." && exec stet run --js test/every_town.stet
