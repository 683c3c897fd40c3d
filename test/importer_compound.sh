#!/bin/sh
# Tries an importer whose places are records, texts, optional values and tuples. These have their own
# script, so that each takes under a minute.
exec test/importer.sh Room Text 'Int?' '(Stage, Int)'
