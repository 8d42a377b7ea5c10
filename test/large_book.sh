#!/bin/sh
exec python3 "$(dirname "$0")/helpers/large_book.py" "$PROGRAM"
