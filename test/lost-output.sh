#!/bin/sh
# A report that can't be written has to exit with 3, or a caller would take it for complete.

if [ ! -w /dev/full ]; then
  echo "there's no /dev/full to write to" > "$SKIP_FILE"
  exit 0
fi

echo '{"entitlements": [], "installations": []}' | "$PROGRAM" - > /dev/full 2> error.txt
[ $? -eq 3 ] && grep -q "the report is incomplete" error.txt
