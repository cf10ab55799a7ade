#!/bin/sh
# Runs the built program, $PROGRAM, on a ledger for a very large company: 50,000 grants and some
# 220,000 events. One of the grants is exercised a share at a time, 20,000 times.
set -e

scratch=$(mktemp -d)
trap 'rm -rf "$scratch"' EXIT
cd "$scratch"

awk 'BEGIN {
  printf "{\"grants\": [\n"
  for (n = 0; n < 50000; n++) {
    printf "%s{\"id\": \"G%d\", \"employee\": \"E%d\", \"shares\": 48000,", n ? "," : "", n, n
    printf "\"granted\": \"2020-01-15\", \"expires\": \"2030-01-14\","
    printf "\"tranches\": [{\"shares\": 48000, \"months\": 48, \"cliff\": 12}],"
    printf "\"double_trigger\": {\"vests\": {\"percent\": 50}, \"after_sale\": {\"months\": 12}}}\n"
  }
  printf "], \"events\": [{\"type\": \"sale\", \"date\": \"2022-01-01\"}\n"
  for (n = 0; n < 50000; n++) {
    who = "\"employee\": \"E" n "\""
    what = "\"grant\": \"G" n "\", \"shares\": 1000"
    printf ",{\"type\": \"exercise\", \"date\": \"2022-04-01\", %s}\n", what
    printf ",{\"type\": \"departure\", \"date\": \"2022-03-20\", %s, \"reason\": \"dismissed\"}\n", who
    printf ",{\"type\": \"exercise\", \"date\": \"2021-06-01\", %s}\n", what
    printf ",{\"type\": \"leave\", \"date\": \"2020-05-01\", \"through\": \"2020-05-10\", %s}\n", who
  }
  for (n = 0; n < 20000; n++) {
    printf ",{\"type\": \"exercise\", \"date\": \"2022-05-01\", \"grant\": \"G0\", \"shares\": 1}\n"
  }
  printf "]}\n"
}' > ledger.json

# Expects a line for each grant, and then this line of totals.
expect_totals() {
  "$PROGRAM" ledger.json --as-of "$1" > out
  test "$(wc -l < out)" -eq 50003
  totals=$(tail -n 1 out | tr -s ' ')
  test "$totals" = "$2" || { echo "as of $1, expected '$2', but got '$totals'"; exit 1; }
}

# Ten days of leave move the cliff to January 25.
expect_totals 2020-02-01 'Total 2400000000 0 2400000000 0 0 0 0 2021-01-25'

# Each employee serves 25 months for 25,000 shares, and the clause adds half of the other 23,000.
expect_totals 2023-01-01 'Total 2400000000 1825000000 0 0 100020000 1724980000 575000000 never'

# Everyone dies on their last day to buy, so nothing expires for another year.
sed -i '$d' ledger.json
cp ledger.json unfinished.json
awk 'BEGIN {
  for (n = 0; n < 50000; n++) {
    who = "\"employee\": \"E" n "\""
    printf ",{\"type\": \"departure\", \"date\": \"2022-06-18\", %s, \"reason\": \"died\"}\n", who
  }
  printf "]}\n"
}' >> ledger.json
expect_totals 2023-01-01 'Total 2400000000 1825000000 0 1724980000 100020000 0 575000000 2023-06-19'

# Instead, the board makes three decisions about every grant.
mv unfinished.json ledger.json
awk 'BEGIN {
  for (n = 0; n < 50000; n++) {
    what = "\"grant\": \"G" n "\""
    printf ",{\"type\": \"cancellation\", \"date\": \"2023-01-31\", %s,", what
    printf "\"includes_vested\": true}\n"
    printf ",{\"type\": \"extension\", \"date\": \"2022-03-20\", %s,", what
    printf "\"through\": \"2023-03-20\"}\n"
    printf ",{\"type\": \"acceleration\", \"date\": \"2022-03-20\", %s,", what
    printf "\"vests\": {\"months\": 3}}\n"
  }
  printf "]}\n"
}' >> ledger.json

# Three more months make 28,000 shares, and the clause adds half of the other 20,000.
expect_totals 2023-01-01 'Total 2400000000 1900000000 0 1799980000 100020000 0 500000000 2023-02-01'

# Every employee gets a Hebrew name that ends in a direction mark, so each name is indexed by how it
# looks, and each row is marked.
sed -i 's/"E\([0-9]*\)"/"\\u05e9\\u05e8\\u05d4 \1\\u200f"/g' ledger.json
expect_totals 2023-01-01 'Total 2400000000 1900000000 0 1799980000 100020000 0 500000000 2023-02-01'
test "$(grep -c "^$(printf '\342\200\216')" out)" -eq 50000

code=0
"$PROGRAM" ledger.json --as-of 2023-01-01 > /dev/full 2> err || code=$?
test "$code" -eq 3
grep -q 'the output is incomplete' err
