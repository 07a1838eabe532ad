#!/bin/sh
# Runs the search in site/src/survey.stet, and saves what it finds as the catalog.
set -eu
cd "$(dirname "$0")/.."

report=$(stet eval site/src/survey.stet --for 10m --json 'survey()')
catalog=$(node -p 'JSON.parse(JSON.parse(process.argv[1]).lines[0].cases[0].results[0])' "$report")
printf '%s\n' "$catalog" > site/src/catalog.txt
