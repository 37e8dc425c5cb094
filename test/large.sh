#!/bin/sh
# Runs sheets and stays that are far larger than any hotel's through the built program.
set -eu

. "$(dirname "$0")/helpers.sh"

# 5,000 rooms by 12 seasons. One number is carried to every cell, and two footnotes go with it.
{
  echo 'Year: 2027'
  echo 'Room | Jan | Feb | Mar | Apr | May | Jun | Jul | Aug | Sep | Oct | Nov | Dec'
  echo 'R1 | 100*(a) | -> | -> | -> | -> | -> | -> | -> | -> | -> | -> | ->'
  seq 2 5000 | sed 's/.*/R& | " | " | " | " | " | " | " | " | " | " | " | "/'
  echo '* 1-20 Jul: 150'
  echo '(a) 14 Jul: 175'
} > tall
expect_exit 0 "$PROGRAM" rates tall --csv
[ "$(grep -c ',priced,' out)" = 75000 ]
tail -n 1 out | grep -qF '100 on line 3 (R1 / Jan, by 11 arrows then 4999 dittos)'

# A season that never ends, with a footnote on every Saturday, and a stay of 400 years.
printf 'Room | 2027-01-01 - 9999-12-31\nTwin | 1*\n* Sat: 2\n' > endless
expect_exit 0 "$PROGRAM" rates endless
tail -n 1 out | grep -q '9999-12-26 *9999-12-31 *1.00'
expect_exit 0 "$PROGRAM" stay endless --room Twin --arrive 2027-01-01 --depart 2427-01-01
tail -n 1 out | grep -q '166968.00  146,097 nights'

# 100,000 lines below the table, each of which gets its warning.
{
  printf 'Room | Jul 2027\nTwin | 1\n'
  seq 100000 | sed 's/.*/Hotel closed in November/'
} > wordy
expect_exit 1 "$PROGRAM" rates wordy
[ "$(grep -c 'sets no rate: Hotel closed in November$' err)" = 100000 ]
tail -n 1 err | grep -qF 'line 100002:'

# A hooked brace of 600 rows, where every other row gets all 300 of its prices.
{
  echo 'Room | Jul 2027'
  seq 300 | sed 's/.*/R& | ⎬ &\nS& | ⎬/'
} > hooked
expect_exit 1 "$PROGRAM" rates hooked --csv
[ "$(grep -c '"conflict","","","1 on line 2 .*against 300 on line 600 ' out)" = 300 ]

# The tall sheet, where a supplement and a minimum go with the number too.
printf '* Aug: +5\n(a) Min 3 nights\n' >> tall
expect_exit 0 "$PROGRAM" rates tall --terms --csv
[ "$(grep -c 'priced.*"3"$' out)" = 75000 ]
[ "$(grep -c '"5.00","105.00","3"$' out)" = 5000 ]

# The endless season with terms, and a stay of 400 years that's one night too short.
printf 'Room | 2027-01-01 - 9999-12-31\nTwin | 1*\n* Min 146098 nights; Sat: +1\n' > endless
expect_exit 0 "$PROGRAM" rates endless --terms
tail -n 1 out | grep -q '9999-12-26 *9999-12-31 *1.00 *1.00 *146098'
expect_exit 0 "$PROGRAM" stay endless --terms --room Twin --arrive 2027-01-01 --depart 2427-01-02
tail -n 1 out | grep -q '166969.00 *146,098 nights'
expect_exit 1 "$PROGRAM" stay endless --terms --room Twin --arrive 2027-01-01 --depart 2427-01-01
expect_text err 'line 3: the minimum stay is 146098 nights, and this stay has 146097'

# 5,000 rooms, of which one list prices all but the last.
{
  echo 'Room | Jul 2027*'
  seq 5000 | sed 's/.*/Room, no & | 1/'
  printf '* 14 Jul: '
  seq 4999 | sed 's/.*/room, no & &/' | paste -s -d ';' | sed 's/;/, /g'
} > listed
expect_exit 1 "$PROGRAM" rates listed --csv
[ "$(grep -c 'no \([0-9]*\)",.*,\1 on line 5002 (footnote \*),' out)" = 4999 ]
grep 'no price for this room on line 5002' out | grep -qF 'no 5000"'

# An entry of 200,000 words isn't tried as a name at each of them.
{
  printf 'Room | Jul 2027*\nTwin | 1\n* 14 Jul: '
  seq 200000 | sed 's/.*/Twin/' | paste -s -d ' '
} > rambling
expect_exit 1 "$PROGRAM" rates rambling --csv
[ "$(grep -c "unclear.*can't read" out)" = 1 ]

# 100,000 lines of a spreadsheet's title, each in two cells, of which none gives July more nights.
{
  seq 100000 | awk '{ printf "Note:\tHotel closed in November\t\n" }'
  printf 'Room\tJul 2027*\tAug 2027\n'
  seq 5000 | awk '{ printf "R%d\t1\t2\n", $1 }'

  # And a list that takes each of 5,000 rooms past its marked season.
  printf '* 31 Jul - 1 Aug: '
  seq 5000 | sed 's/.*/R& €&/' | paste -s -d ';' | sed 's/;/, /g'
} > titled
expect_exit 1 "$PROGRAM" rates titled --csv
[ "$(grep -c 'sets no rate: Note: Hotel closed in November$' err)" = 100000 ]
[ "$(grep -c '2027-08-01,2027-08-01,unclear,.*outside the marked seasons' out)" = 5000 ]
[ "$(grep -c 2027-11 out)" = 0 ]

# A line that names one currency 200,000 times, and then opens as many brackets.
{
  printf 'Currency: $'
  seq 100000 | sed 's/.*/ (CAD) (C$)/' | tr -d '\n'
  seq 200000 | sed 's/.*/(/' | tr -d '\n'
  printf '\nRoom | Jul 2027\nTwin | $1\n'
} > bracketed
expect_exit 0 "$PROGRAM" rates bracketed --csv
tail -n 1 out | grep -qF '"priced","1.00","CAD",'
