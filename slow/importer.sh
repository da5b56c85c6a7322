#!/bin/sh
# Proves in an importer's project that every call returns, including `summarize`. It takes two or
# three minutes, so the gate leaves it out. Run it from the top of the package.
exec sh test/importer.sh --whole
