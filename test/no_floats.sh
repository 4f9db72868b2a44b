#!/bin/sh
# Fails if the package's code names a float type, calls for a float, or has a float literal.
floats='F32|F64|float|(^|[^A-Za-z0-9_.)])[0-9][0-9_]*(\.[0-9]|[eE][-+]?[0-9])'
status=0
for file in *.stet */*.stet */*/*.stet; do
  case "$file" in demo/* | test/* | tmp/* | out/*) continue ;; esac
  code=$(sed -E 's/"[^"{]*"//g; s|//.*||' "$file") || exit 1
  if printf '%s\n' "$code" | grep -nE "$floats"; then
    echo "$file seems to use floating point"
    status=1
  fi
done
exit $status
