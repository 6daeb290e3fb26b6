#!/bin/sh
# Runs the built program, $PROGRAM, on ten years of days, which is 6.7 million transfers.
set -eu

"$PROGRAM" earth mars --dates 2026-01-01..2036-01-01 --budget 7 > out

# A window to Mars opens about every 26 months. A separate solver, which used universal variables,
# gave the same dates and speeds.
cat > expected <<'END'
1  2026-09-25  2026-11-28  2026-10-31  2027-09-06   310  3.034  2.573  5.608  0.992
2  2028-10-26  2028-12-20  2028-11-24  2029-09-21   301  3.013  2.972  5.985  0.984
3  2030-12-13  2031-01-15  2030-12-29  2031-10-10   285  3.218  3.528  6.746  0.975
4  2033-03-27  2033-05-08  2033-04-16  2033-10-31   198  3.004  3.329  6.333  1.003
5  2035-05-12  2035-07-20  2035-06-22  2036-01-01   193  3.194  2.730  5.925  1.016
END
grep '^[0-9]  20' out | diff expected -

# Only the last window has trips that arrive as late as the dates allow.
cat > expected <<'END'
Window 5 reaches the edge of the arrival dates, and may be longer.
Window 5 may have a cheaper trip just outside the arrival dates.
END
grep '^Window' out | diff expected -

# The same years for a whole mission. Without the limits, the third window would run from 2030-12-06
# to 2031-01-10.
"$PROGRAM" earth mars --dates 2026-01-01..2036-01-01 --budget 5.2 \
  --leave-from 200 --stop-in 400..33000 --max-c3 12 --max-arrival-speed 3.5 > out
cat > expected <<'END'
1  2026-10-11  2026-11-23  2026-10-31  2027-09-07   311  3.635  0.882  4.517  0.992   9.215  2.572
2  2028-11-05  2028-12-19  2028-11-24  2029-09-20   300  3.630  1.082  4.712  0.984   9.088  2.971
3  2030-12-16  2030-12-27  2030-12-25  2031-10-04   283  3.703  1.368  5.071  0.973  10.771  3.480
4  2033-04-03  2033-05-06  2033-04-17  2033-11-03   200  3.631  1.274  4.905  1.004   9.112  3.319
5  2035-06-04  2035-07-08  2035-06-21  2036-01-01   194  3.679  0.958  4.637  1.016  10.214  2.729
END
grep '^[0-9]  20' out | diff expected -

# A slip adds a line for each window, and changes nothing else. The figures are from a search on each
# late day, where the third window's transfer has a C3 of 13.008.
"$PROGRAM" earth mars --dates 2026-01-01..2036-01-01 --budget 5.2 \
  --leave-from 200 --stop-in 400..33000 --max-c3 12 --max-arrival-speed 3.5 --slip 14 > late
cat > expected <<'END'
Window 1, 14 days late: fly 2026-11-14 to 2027-09-07 for 4.631 km/s, within budget.
Window 2, 14 days late: fly 2028-12-08 to 2029-09-20 for 4.935 km/s, within budget.
Window 3, 14 days late: no trip, since the transfer is over a limit.
Window 4, 14 days late: fly 2033-05-01 to 2033-11-03 for 5.046 km/s, within budget.
Window 5, 14 days late: fly 2035-07-05 to 2036-01-01 for 4.706 km/s, within budget.
END
grep ' late: ' late | diff expected -
grep -v ' late: ' late | diff out -

code=0
"$PROGRAM" earth vulcan --dates 2026-01-01..2027-01-01 --budget 7 > out 2> err || code=$?
test "$code" = 2
test ! -s out
grep -q 'TO: expected elements' err

# A report that couldn't be written isn't a success, and nor is such help.
if test -w /dev/full; then
  code=0
  "$PROGRAM" earth mars --dates 2026-01-01..2026-02-01 --budget 7 > /dev/full 2> err || code=$?
  test "$code" = 1
  grep -q 'the output is incomplete' err

  for option in --help -h; do
    code=0
    "$PROGRAM" "$option" > /dev/full 2> err || code=$?
    test "$code" = 1
    grep -q 'the output is incomplete' err
  done
fi
