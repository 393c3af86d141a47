#!/bin/sh
# Checks in Chromium that typed text shows whole, and draws nothing outside its own space.
exec python3 "$(dirname "$0")/support/typed_text.py" "$PROGRAM"
