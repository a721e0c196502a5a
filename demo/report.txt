Recipe
  Always
    Add up amount.
  Which date? payment date
    Take the year from payment_date.
  Which year? fiscal
    Start each year in April, and name it by its start.
  Do canceled grants count? no
    Leave out records whose status is "canceled".
  Do small grants count? yes

Figures from the records, in thousands
  Program       2021    2022     2023
  Arts           977     303      761
  Heritage  withheld      10      161
  Sport          670     205      520 !
  Youth     withheld     446        0
  Total        2,205     964    1,442 !

Published cells that agree: 11 of 13
Withheld cells, which weren't compared: 2

Cells that still disagree (marked ! above)
  Cell          Published  From the records  Difference
  Sport / 2023        538               520         -18
  Total / 2023      1,460             1,442         -18

In the records but not the table, under Year: 2020

Combinations tried: all 16

The other answers, each at its best
  Which date?                award date  5 more cells disagree
  Which year?                calendar    5 more cells disagree
  Do canceled grants count?  yes         3 more cells disagree
  Do small grants count?     no          fits just as well
