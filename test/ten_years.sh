#!/bin/sh
# Fills the built server with ten years' worth of applications, and checks what a member is sent.
exec python3 "$(dirname "$0")/support/ten_years.py" "$PROGRAM"
