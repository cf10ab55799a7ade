# Notes

## Rules that must always hold

1. Every share of my grant is in exactly one place. Unvested, exercisable, exercised, expired and
   forfeited are whole numbers, none is negative, and they add up to the grant.
2. Nobody exercises more than has vested, or after their purchase window has closed.
3. A clause that needs both a sale and a dismissal fires only when both fall within its window.
4. What has vested is never taken back, and what has expired or been forfeited never returns.
5. Unpaid leave delays my vesting by exactly the days that I was away.
6. Unless a clause speeds it up, nothing vests before my waiting period ends, before its milestone
   is reached, or after I have left.
7. The next date that I'm told is the first on which any of my numbers changes.
